// Holds queues that are hard to search to the times that README.md promises.

#undef NDEBUG
#include <cassert>
#include <cstdio>
#include <random>

#include "playtest.hpp"
#include "stopwatch.hpp"

using namespace playtest;

namespace {

// Two teams, in which each seat has a role of its own.
Rules lanes(int team_size) {
  Rules rules;
  rules.seats_per_role.assign(team_size, 1);
  return rules;
}

std::vector<Invite> timed_tick(Assembler& queue, const char* name, double promised_ms) {
  Stopwatch watch;
  std::vector<Invite> invites;
  for (const auto& instruction : watch.time([&] { return queue.tick(200'000); })) {
    invites.push_back(std::get<Invite>(instruction));
  }

  std::printf("%-40s %7.1f ms\n", name, watch.worst_ms);
  std::fflush(stdout);
  assert(watch.worst_ms < promised_ms && queue.abandoned_searches() == 0);
  return invites;
}

void one_duo_plays_role_zero(const char* name, int team_size, int parties, std::vector<int> sizes) {
  Assembler queue(lanes(team_size));
  std::mt19937 random(1);
  PlayerId player = 0;
  for (int id = 0; id < parties; id++) {
    Party party{PartyId(id), 1, {}};
    for (int nth = 0; nth < sizes[id % sizes.size()]; nth++) {
      party.players.push_back({player++, 1500, 2 * (1 + random() % ((1 << (team_size - 1)) - 1))});
    }
    (void)queue.join(party, 0);
  }

  assert(!queue.join({1000, 1, {{player, 1500, 0}, {player + 1, 1500, 0}}}, 0));
  assert(timed_tick(queue, name, 1'000).empty());
  if (team_size != 6) return;

  assert(!queue.join({1001, 1, {{player + 2, 1500, 0}, {player + 3, 1500, 0}}}, 0));
  auto invites = timed_tick(queue, "and then a second", 1'000);
  assert(invites.size() == 6 && invites[4].party == 1000 && invites[5].party == 1001);
}

// Each pair of the first trios tries all 250 solos, before it gets to the trios that complete it.
// The solos would need two others, who are just too far apart. With a team limit, a third is close
// enough, but leaves the teams uneven.
void solos_just_out_of_reach(const char* name, bool has_team_limit) {
  Rules rules = lanes(6);
  if (has_team_limit) rules.team_limit = TeamLimit{5, 0, 5};
  Assembler queue(rules);

  PartyId id = 0;
  auto join = [&](int rating, std::vector<int> roles) {
    Party party{id++, 1, {}};
    for (int role : roles) party.players.push_back({id * 10 + role, rating, 1u << role});
    assert(!queue.join(party, 0));
  };

  for (int i = 0; i < 122; i++) join(1500, {0, 1, 2});
  for (int i = 0; i < 250; i++) join(1490 + i % 20, {3});
  join(777, {4});
  join(1778, {5});
  if (has_team_limit) join(1777, {5});
  for (int i = 0; i < 122; i++) join(1500, {3, 4, 5});
  assert(timed_tick(queue, name, 5'000).size() == 244);
}

struct Answer {
  int refused;
  std::size_t invites;
  int launches;
  std::uint64_t digest;  // Of who is invited to which match, and of the seats that they launch in.
};

// The answers are those of the exhaustive search, with nothing to guide it.
void large_parties(const char* name, int odds_of_role_zero, bool has_team_limit, Answer expected) {
  Rules rules = lanes(6);
  if (has_team_limit) rules.team_limit = TeamLimit{50, 25, 200};
  Assembler queue(rules);

  Answer found{};
  std::mt19937 random(1);
  const int sizes[] = {2, 4, 5};
  PlayerId player = 0;
  for (PartyId id = 0; id < 500; id++) {
    Party party{id, 1, {}};
    for (int nth = 0; nth < sizes[id % 3]; nth++) {
      std::uint64_t roles = 2 * (1 + random() % 31);
      if (random() % odds_of_role_zero == 0) roles |= 1;
      party.players.push_back({player++, 1500, roles});
    }
    if (queue.join(party, 0)) found.refused++;
  }

  auto mix = [&](std::uint64_t value) { found.digest = found.digest * 1'000'003 + value; };
  for (const Invite& invite : timed_tick(queue, name, 5'000)) {
    found.invites++;
    mix(invite.match);
    mix(invite.party);
    for (PlayerId invited : invite.players) {
      for (const auto& launch : queue.accept(invite.id, invited, 205'000).instructions) {
        found.launches++;
        for (const Seat& seat : std::get<Launch>(launch).seats) mix(seat.player);
      }
    }
  }

  assert(found.refused == expected.refused && found.invites == expected.invites);
  assert(found.launches == expected.launches && found.digest == expected.digest);
}

}  // namespace

int main() {
  one_duo_plays_role_zero("8v8, one duo plays role 0", 8, 50, {4});
  one_duo_plays_role_zero("7v7, one duo plays role 0", 7, 100, {2, 2, 3});
  one_duo_plays_role_zero("6v6, one duo plays role 0", 6, 500, {2});

  const Answer scarce = {35, 72, 17, 3169648806259355196};
  const Answer common = {9, 326, 81, 847576625194865586};
  large_parties("6v6, large parties", 2, false, common);
  large_parties("and with a team limit", 2, true, common);
  large_parties("6v6, large parties, role 0 scarce", 30, false, scarce);
  large_parties("and with a team limit", 30, true, scarce);

  solos_just_out_of_reach("6v6, solos just out of reach", false);
  solos_just_out_of_reach("and with a team limit", true);
}
