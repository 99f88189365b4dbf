// Times queues that are far larger, or more awkward, than a test server's, and checks that every
// match that they form launches.

#undef NDEBUG
#include <algorithm>
#include <cassert>
#include <cinttypes>
#include <cstdio>
#include <numeric>
#include <random>
#include <string>

#include "playtest.hpp"
#include "timed_queue.hpp"

using namespace playtest;

namespace {

struct Scenario {
  const char* name;
  std::uint8_t teams;
  std::vector<std::uint8_t> seats_per_role;
  int parties;
  std::vector<int> party_sizes;
  int popular_roles;  // Each player prefers one or two of the first this many, or any if it's 0.
  bool has_matches;
  std::optional<TeamLimit> team_limit = std::nullopt;
  std::optional<double> promised_ms = std::nullopt;  // No call may take this long.
};

const std::vector<std::uint8_t> five_lanes = {1, 1, 1, 1, 1};
const std::vector<std::uint8_t> six_lanes = {1, 1, 1, 1, 1, 1};
const std::vector<int> mixed = {1, 1, 1, 1, 2, 2, 3, 4};
constexpr TeamLimit widening = {50, 25, 200}, level = {0, 0, 0};

const Scenario scenarios[] = {
    {"5v5, thin", 2, five_lanes, 50, mixed, 5, true},
    {"5v5, a rush", 2, five_lanes, 2000, mixed, 5, true},
    {"5v5, one role unplayed", 2, five_lanes, 2000, mixed, 4, false},
    {"5v5, only duos", 2, five_lanes, 1000, {2}, 5, false},
    {"5v5, no solos", 2, five_lanes, 500, {2, 3, 4}, 5, true},
    {"6v6, three roles", 2, {1, 2, 3}, 1000, mixed, 3, true},
    {"6v6, six roles", 2, six_lanes, 200, mixed, 6, true},
    {"6v6, six roles, no solos", 2, six_lanes, 200, {2, 3, 4}, 6, true},
    {"25 squads of 4", 25, {4}, 500, mixed, 1, true},
    {"12v12, four roles", 2, {2, 2, 4, 4}, 200, mixed, 4, true},
    {"12v12, no solos", 2, {2, 2, 4, 4}, 200, {2, 3, 4, 5}, 4, true},
    {"32v32, four roles", 2, {8, 8, 8, 8}, 300, mixed, 4, true},
    {"32v32, no solos", 2, {8, 8, 8, 8}, 100, {2, 3, 4}, 4, true},
    {"32v32, only trios", 2, {8, 8, 8, 8}, 100, {3}, 4, false},
    {"20 trios with roles", 20, {1, 1, 1}, 300, {1, 1, 2, 3}, 3, true},
    {"16 squads with roles", 16, {1, 1, 2}, 300, mixed, 3, true},
    {"16 squads, few solos", 16, {1, 1, 2}, 100, {1, 2, 2, 2, 3, 3, 3}, 3, true},
    {"255v255", 2, {255}, 400, mixed, 1, true},
    {"64 roles", 1, std::vector<std::uint8_t>(64, 1), 100, mixed, 0, true},
    {"5v5, team limit", 2, five_lanes, 60, mixed, 5, true, widening, 50},
    {"5v5, solos, team limit", 2, five_lanes, 60, {1}, 5, true, widening, 50},
    {"5v5, a rush, team limit", 2, five_lanes, 500, mixed, 5, true, widening},
    {"6v6, level teams", 2, six_lanes, 16, {1}, 0, true, level, 500},
    {"12v12, team limit", 2, {2, 2, 4, 4}, 200, mixed, 4, true, widening},
    {"25 squads, team limit", 25, {4}, 500, mixed, 1, true, widening},
};

// README.md promises an exhaustive search for two teams of up to six, whatever the queue holds. The
// limit counts the states of the teams' open seats, without regard to which team is which. One team
// has the most states when each of its six seats is a role of its own.
constexpr std::uint32_t states_of_a_team = 1 << 6;
constexpr std::uint32_t states_of_two_teams = states_of_a_team * (states_of_a_team + 1) / 2;

// With a team limit, it promises that for 16 parties. core/draft.stet explains these numbers.
constexpr std::uint32_t limit_for_sixteen_parties = 14'348'907 / 3'000 + 1;

Party random_party(const Scenario& scenario, PartyId id, std::mt19937& random) {
  Party party{id, 1, {}};
  int size = scenario.party_sizes[random() % scenario.party_sizes.size()];
  for (int nth = 0; nth < size; nth++) {
    std::uint64_t roles = 0;
    for (int i = 0; i < 2 && scenario.popular_roles > 0; i++) {
      roles |= 1u << random() % scenario.popular_roles;
    }
    party.players.push_back({id * 10 + nth, std::int32_t(1000 + random() % 1500), roles});
  }
  return party;
}

void run(const Scenario& scenario) {
  Rules rules;
  rules.team_count = scenario.teams;
  rules.seats_per_role = scenario.seats_per_role;
  rules.team_limit = scenario.team_limit;
  if (scenario.team_limit) rules.premade_bonus = 30;
  TimedQueue queue(rules);

  std::mt19937 random(1);
  for (int joined = 0; joined < scenario.parties;) {
    auto refusal = queue.join(random_party(scenario, joined, random), joined);
    assert(!refusal || refusal == Refusal::roles_clash);
    if (!refusal) joined++;
  }

  // This is long enough for the gap to reach its limit.
  int launches = 0;
  for (Millis now = 5'000; now < 200'000; now += 20'000) {
    std::size_t invited = 0, seated = 0;
    for (const Invite& invite : as_invites(queue.tick(now))) {
      invited += invite.players.size();
      if (auto launch = queue.accept(invite, now)) {
        seated += launch->seats.size();
        launches++;
      }
    }
    assert(seated == invited);
  }

  std::printf("%-24s %5d parties, %4d launches, worst tick %7.1f ms, worst reply %5.1f ms, "
              "%" PRIu64 " searches abandoned\n",
              scenario.name, scenario.parties, launches, queue.worst_tick_ms(),
              queue.worst_reply_ms(), queue.abandoned_searches());
  std::fflush(stdout);
  assert((launches > 0) == scenario.has_matches);

  int seats = rules.team_count * std::reduce(rules.seats_per_role.begin(), rules.seats_per_role.end());
  assert(seats > 12 || queue.abandoned_searches() == 0);
  double worst_ms = std::max(queue.worst_tick_ms(), queue.worst_reply_ms());
  assert(!scenario.promised_ms || worst_ms < *scenario.promised_ms);
}

// The teams have to be level, and each rating has a low bit of its own, so no two teams ever are.
// The search has to try nearly every lineup to find that out.
void run_hopeless_sixteen() {
  Rules rules;
  rules.seats_per_role = six_lanes;
  rules.initial_gap = rules.max_gap = 1 << 30;
  rules.team_limit = level;
  TimedQueue queue(rules);

  std::mt19937 random(1);
  for (PartyId id = 0; id < 16; id++) {
    auto rating = std::int32_t((random() % 10'000) << 16 | 1u << id);
    assert(!queue.join({id, 1, {{id, rating, 0}}}, 0));
  }

  assert(queue.tick(0).empty());
  std::printf("6v6, 16 hopeless solos: a tick takes %.1f ms\n", queue.worst_tick_ms());
  assert(queue.abandoned_searches() == 0 && queue.worst_tick_ms() < 500);
}

}  // namespace

// Runs every scenario, or just the one whose position is given.
int main(int argc, char** argv) {
  assert(Rules{}.search_limit >= states_of_two_teams);
  assert(Rules{}.search_limit >= limit_for_sixteen_parties);
  for (int i = 0; i < int(std::size(scenarios)); i++) {
    if (argc < 2 || std::stoi(argv[1]) == i) run(scenarios[i]);
  }
  if (argc < 2) run_hopeless_sixteen();
}
