// Holds queues that are hard to search to the times that README.md promises.

#undef NDEBUG
#include <cassert>
#include <cstdio>
#include <random>
#include <string>

#include "playtest.hpp"
#include "timed_queue.hpp"

using namespace playtest;

namespace {

// By now the gap and the team limit are at their widest.
constexpr Millis tick_time = 200'000;

// Two teams, in which each seat has a role of its own.
Rules lanes(int team_size) {
  Rules rules;
  rules.seats_per_role.assign(team_size, 1);
  return rules;
}

// Prints the queue's slowest tick, and holds it to the promise.
void report(const TimedQueue& queue, const std::string& name, double promised_ms) {
  std::printf("%-48s %7.1f ms\n", name.c_str(), queue.worst_tick_ms());
  std::fflush(stdout);
  assert(queue.worst_tick_ms() < promised_ms && queue.abandoned_searches() == 0);
}

std::string titled(const std::string& name, const Rules& rules) {
  return rules.team_limit ? name + ", team limit" : name;
}

// These parties take their sizes in turn, and play any roles but role 0.
void join_all_but_role_zero(TimedQueue& queue, int team_size, int parties, std::vector<int> sizes) {
  std::mt19937 random(1);
  PlayerId player = 0;
  for (int id = 0; id < parties; id++) {
    Party party{PartyId(id), 1, {}};
    for (int nth = 0; nth < sizes[id % sizes.size()]; nth++) {
      party.players.push_back({player++, 1500, 2 * (1 + random() % ((1 << (team_size - 1)) - 1))});
    }
    (void)queue.join(party, 0);  // Some are refused, since their roles clash.
  }
}

Party versatile_duo(PartyId id) { return {id, 1, {{id * 10, 1500, 0}, {id * 10 + 1, 1500, 0}}}; }

// The duo could fill role 0 for both teams if it were split up, but there's no match.
void one_duo_plays_role_zero(const char* name, int team_size, int parties, std::vector<int> sizes) {
  TimedQueue queue(lanes(team_size));
  join_all_but_role_zero(queue, team_size, parties, sizes);
  assert(!queue.join(versatile_duo(1000), 0));
  assert(queue.tick(tick_time).empty());
  report(queue, name, 1'000);
}

// Once a second such duo joins, there's one match, and it needs the last two parties in line.
void a_second_duo_plays_role_zero() {
  TimedQueue queue(lanes(6));
  join_all_but_role_zero(queue, 6, 500, {2});
  assert(!queue.join(versatile_duo(1000), 0));
  assert(queue.tick(tick_time).empty());

  assert(!queue.join(versatile_duo(1001), 0));
  auto invites = as_invites(queue.tick(tick_time));
  assert(invites.size() == 6 && invites[4].party == 1000 && invites[5].party == 1001);
  report(queue, "6v6, a second duo plays role 0", 1'000);
}

// Each pair of the first trios tries all 250 solos, before it gets to the trios that complete it.
// The solos would need two others, who are just too far apart. With a team limit, a third is close
// enough, but leaves the teams uneven.
void solos_just_out_of_reach(bool has_team_limit) {
  Rules rules = lanes(6);
  if (has_team_limit) rules.team_limit = TeamLimit{5, 0, 5};
  TimedQueue queue(rules);

  PartyId id = 0;
  auto join = [&](int rating, std::vector<int> roles) {
    Party party{id++, 1, {}};
    for (int role : roles) party.players.push_back({id * 10 + role, rating, 1u << role});
    assert(!queue.join(party, 0));
  };

  for (int i = 0; i < 122; i++) join(1500, {0, 1, 2});
  for (int i = 0; i < 250; i++) join(1490 + i % 20, {3});
  join(777, {4});
  join(1778, {5});
  if (has_team_limit) join(1777, {5});
  for (int i = 0; i < 122; i++) join(1500, {3, 4, 5});
  assert(as_invites(queue.tick(tick_time)).size() == 244);
  report(queue, titled("6v6, solos just out of reach", rules), 5'000);
}

struct Answer {
  int refused;
  std::size_t invites;
  int launches;
  std::uint64_t digest;  // Of who is invited to which match, and of the seats that they launch in.
};

// Parties of two, four and five, in which one player in `odds_of_role_zero` plays that role. The
// answers are those of the exhaustive search, with nothing to guide it.
void large_parties(const char* name, int odds_of_role_zero, bool has_team_limit, Answer expected) {
  Rules rules = lanes(6);
  if (has_team_limit) rules.team_limit = TeamLimit{50, 25, 200};
  TimedQueue queue(rules);

  Answer found{};
  std::mt19937 random(1);
  const int sizes[] = {2, 4, 5};
  PlayerId player = 0;
  for (PartyId id = 0; id < 500; id++) {
    Party party{id, 1, {}};
    for (int nth = 0; nth < sizes[id % 3]; nth++) {
      std::uint64_t roles = 2 * (1 + random() % 31);
      if (random() % odds_of_role_zero == 0) roles |= 1;
      party.players.push_back({player++, 1500, roles});
    }
    if (queue.join(party, 0)) found.refused++;
  }

  auto mix = [&](std::uint64_t value) { found.digest = found.digest * 1'000'003 + value; };
  for (const Invite& invite : as_invites(queue.tick(tick_time))) {
    found.invites++;
    mix(invite.match);
    mix(invite.party);
    if (auto launch = queue.accept(invite, tick_time + 5'000)) {
      found.launches++;
      for (const Seat& seat : launch->seats) mix(seat.player);
    }
  }

  report(queue, titled(name, rules), 5'000);
  assert(found.refused == expected.refused && found.invites == expected.invites);
  assert(found.launches == expected.launches && found.digest == expected.digest);
}

}  // namespace

int main() {
  one_duo_plays_role_zero("8v8, one duo plays role 0", 8, 50, {4});
  one_duo_plays_role_zero("7v7, one duo plays role 0", 7, 100, {2, 2, 3});
  one_duo_plays_role_zero("6v6, one duo plays role 0", 6, 500, {2});
  a_second_duo_plays_role_zero();

  for (bool has_team_limit : {false, true}) {
    large_parties("6v6, large parties", 2, has_team_limit, {9, 326, 81, 847576625194865586});
    large_parties("6v6, large parties, role 0 scarce", 30, has_team_limit,
                  {35, 72, 17, 3169648806259355196});
    solos_just_out_of_reach(has_team_limit);
  }
}
