// Hunts for slow ticks with two teams of up to six and 500 parties. A queue is made from a recipe,
// which is changed a little at a time, and a change is kept if it makes a tick slower.
//
//     hunt                  times the recipes that have been slow before
//     hunt SEED SECONDS     times the slowest known too, and then hunts for that long

#undef NDEBUG
#include <algorithm>
#include <array>
#include <cassert>
#include <cstdio>
#include <ctime>
#include <map>
#include <numeric>
#include <random>
#include <string>

#include "playtest.hpp"
#include "timed_queue.hpp"

using namespace playtest;

namespace {

constexpr int party_count = 500;
constexpr double promised_ms = 5'000;

// Each number of a recipe picks one of a few choices, and these arrays say how many there are.
enum { seed, mode, limit, bonus, gap, off_role, builds, order, waits, rounding, breaks, clusters };
constexpr std::array<int, 12> setting_choices = {1000, 9, 8, 4, 6, 4, 8, 3, 3, 4, 3, 8};

// A kind of party has the odds that a player wants each of six roles, from `odds` on.
enum { share, size, odds, center = odds + 6, spread, mates, parity, lateness, choosiness };
constexpr std::array<int, 14> trait_choices = {8, 7, 7, 7, 7, 7, 7, 7, 9, 7, 3, 2, 4, 3};

using Kind = std::array<int, trait_choices.size()>;

struct Recipe {
  std::array<int, setting_choices.size()> settings;
  std::array<Kind, 5> kinds;
};

const Recipe once_slow[] = {
    {{796, 2, 2, 2, 1, 3, 2, 2, 1, 2, 2, 3},
     {{{1, 6, 0, 1, 2, 1, 6, 3, 3, 0, 2, 0, 1, 1},
       {0, 6, 2, 3, 1, 0, 2, 3, 0, 2, 0, 1, 0, 2},
       {0, 3, 1, 5, 3, 4, 3, 0, 0, 5, 2, 0, 3, 0},
       {7, 2, 5, 4, 2, 3, 6, 3, 6, 2, 2, 0, 0, 0},
       {4, 3, 0, 5, 1, 4, 2, 4, 8, 5, 0, 1, 0, 2}}}},
    {{332, 2, 7, 3, 5, 1, 0, 1, 2, 3, 0, 3},
     {{{4, 4, 5, 5, 2, 2, 0, 2, 5, 0, 2, 0, 3, 0},
       {2, 3, 5, 6, 5, 2, 5, 3, 7, 3, 0, 1, 0, 2},
       {2, 6, 3, 6, 5, 3, 2, 6, 1, 5, 0, 0, 3, 1},
       {4, 0, 6, 1, 3, 0, 3, 1, 7, 4, 0, 1, 3, 0},
       {1, 0, 1, 0, 3, 1, 2, 5, 6, 0, 0, 0, 3, 1}}}},
    {{553, 3, 4, 0, 5, 2, 0, 2, 1, 2, 1, 2},
     {{{4, 6, 4, 6, 3, 2, 0, 3, 4, 0, 0, 1, 1, 1},
       {2, 1, 1, 1, 3, 4, 1, 4, 8, 3, 1, 0, 1, 1},
       {0, 6, 2, 0, 1, 5, 0, 1, 1, 5, 2, 1, 0, 1},
       {6, 1, 1, 5, 1, 3, 4, 3, 3, 3, 1, 0, 3, 0},
       {5, 4, 6, 2, 4, 5, 3, 5, 4, 0, 1, 0, 3, 1}}}},
};

const Recipe slowest_known[] = {
    {{647, 1, 3, 0, 5, 0, 0, 1, 2, 3, 2, 5},
     {{{1, 5, 4, 4, 1, 1, 0, 4, 0, 0, 1, 1, 1, 1},
       {6, 2, 5, 3, 1, 3, 4, 0, 6, 1, 2, 0, 3, 1},
       {6, 3, 5, 5, 5, 6, 6, 5, 4, 2, 2, 0, 0, 1},
       {4, 0, 3, 0, 6, 1, 3, 3, 3, 4, 0, 1, 0, 0},
       {0, 5, 3, 5, 0, 4, 4, 3, 1, 1, 2, 0, 3, 2}}}},
    {{486, 3, 3, 3, 5, 2, 4, 2, 0, 2, 1, 3},
     {{{4, 6, 3, 6, 3, 2, 1, 6, 4, 0, 0, 1, 1, 1},
       {2, 1, 4, 1, 1, 5, 1, 4, 8, 3, 1, 0, 0, 1},
       {0, 6, 1, 1, 1, 5, 0, 1, 1, 5, 2, 1, 2, 1},
       {6, 1, 1, 5, 6, 3, 2, 1, 4, 3, 1, 0, 3, 0},
       {5, 4, 6, 2, 4, 5, 1, 5, 4, 0, 0, 0, 3, 0}}}},
    {{647, 1, 5, 3, 5, 1, 0, 1, 2, 0, 2, 5},
     {{{1, 5, 4, 2, 1, 0, 0, 4, 0, 0, 1, 1, 1, 1},
       {6, 2, 5, 3, 1, 3, 6, 0, 6, 1, 2, 1, 3, 0},
       {6, 3, 5, 4, 6, 6, 6, 5, 3, 2, 2, 0, 0, 0},
       {1, 0, 3, 2, 6, 2, 3, 3, 7, 0, 0, 1, 1, 0},
       {0, 2, 4, 5, 0, 2, 0, 1, 1, 0, 2, 0, 3, 2}}}},
    {{394, 4, 2, 0, 2, 1, 0, 2, 1, 2, 0, 2},
     {{{4, 6, 4, 4, 0, 1, 0, 3, 4, 0, 0, 1, 1, 1},
       {2, 1, 0, 6, 2, 2, 0, 4, 8, 4, 1, 0, 1, 0},
       {0, 1, 1, 0, 1, 3, 0, 1, 1, 5, 1, 1, 1, 1},
       {6, 1, 6, 5, 1, 3, 4, 3, 3, 3, 1, 0, 3, 0},
       {5, 2, 6, 2, 4, 6, 3, 5, 6, 0, 2, 1, 3, 0}}}},
};

template <typename T = int>
T pick(int choice, std::initializer_list<T> options) {
  return options.begin()[choice];
}

// With the last choice of gap, ratings are a thousand times as far apart too.
int scale_of(const Recipe& recipe) { return recipe.settings[gap] == 5 ? 1000 : 1; }

Rules rules_of(const Recipe& recipe) {
  const auto& settings = recipe.settings;
  Rules rules;
  rules.seats_per_role = pick<std::vector<std::uint8_t>>(
      settings[mode], {{1, 1, 1, 1, 1, 1}, {1, 1, 1, 1, 1, 1}, {1, 1, 1, 1, 1}, {2, 2, 2}, {1, 2, 3},
                       {6}, {1, 1, 2, 2}, {1, 1, 1, 1}, {1, 0, 1, 1, 3}});
  if (settings[limit] > 0) {
    std::uint32_t most = pick(settings[limit] - 1, {0, 1, 3, 10, 25, 50, 200});
    rules.team_limit = TeamLimit{std::min(most, 50u), 25, most};
  }
  rules.premade_bonus = pick(settings[bonus], {0, 0, 30, 150});
  rules.max_gap = pick(settings[gap], {1000, 1000, 1000, 500, 200, 1'000'000});
  if (scale_of(recipe) > 1) rules.gap_step = 100'000;
  if (settings[off_role] == 3) rules.off_role_after_ms = 150'000;
  return rules;
}

std::uint64_t random_roles(const Kind& kind, int role_count, std::mt19937& random) {
  std::uint64_t roles = 0;
  for (int role = 0; role < role_count; role++) {
    int percent = pick(kind[odds + role], {0, 3, 15, 30, 50, 80, 100});
    if (int(random() % 100) < percent) roles |= 1 << role;
  }
  if (roles == 0) return 1 << (role_count - 1 - random() % std::min(role_count, 3));
  while (kind[choosiness] == 2) {
    if (std::uint64_t one = roles & 1 << random() % role_count) return one;
  }
  return roles;
}

Party random_party(const Recipe& recipe, const Rules& rules, const Kind& kind, int id,
                   std::mt19937& random) {
  const auto& settings = recipe.settings;
  int team_size = std::accumulate(rules.seats_per_role.begin(), rules.seats_per_role.end(), 0);
  int players = kind[size] > 0 ? std::min(kind[size], team_size) : 1 + random() % team_size;
  int cluster = id % pick(settings[clusters], {1, 1, 1, 1, 1, 1, 4, 16});
  int reach = pick(kind[spread], {0, 3, 20, 80, 250, 600, 1500}) * scale_of(recipe);
  int mean = (500 + 250 * kind[center] + (kind[center] > 4) + 700 * cluster) * scale_of(recipe) +
             int(random() % (2 * reach + 1)) - reach;

  Party party{PartyId(id), Build(id % pick(settings[builds], {1, 1, 1, 1, 1, 3, 12, 31})), {}};
  for (int nth = 0; nth < players; nth++) {
    std::uint64_t roles = random_roles(kind, rules.seats_per_role.size(), random);
    int rating = mean + (kind[mates] == 2 ? int(random() % 201) - 100 : 0);
    rating -= rating % pick(settings[rounding], {1, 1, 2, 50});
    party.players.push_back({PlayerId(id * 10 + nth), rating + (kind[parity] && nth == 0), roles});
  }
  return party;
}

std::vector<const Kind*> kinds_in_order(const Recipe& recipe, std::mt19937& random) {
  auto weight = [](const Kind& kind) { return pick(kind[share], {0, 1, 3, 10, 30, 60, 100, 200}); };
  int total = 0;
  for (const Kind& kind : recipe.kinds) total += weight(kind);

  std::vector<const Kind*> kinds;
  if (total == 0) return kinds;
  for (const Kind& kind : recipe.kinds) {
    kinds.insert(kinds.end(), (party_count * weight(kind) + total - 1) / total, &kind);
  }
  kinds.resize(party_count);
  if (recipe.settings[order] == 0) std::shuffle(kinds.begin(), kinds.end(), random);
  return kinds;
}

// Ticks once. If the recipe breaks the matches, some of each don't answer, the late parties join,
// and a second tick has all of the repairs to make.
double slowest_tick_ms(const Recipe& recipe) {
  const auto& settings = recipe.settings;
  std::mt19937 random(settings[seed]);
  Rules rules = rules_of(recipe);
  TimedQueue queue(rules), waiting_room(rules);
  std::vector<Party> late;
  auto since = [&](const Party& party) { return party.id * pick(settings[waits], {0, 1, 390}); };

  int id = 0;
  for (const Kind* kind : kinds_in_order(recipe, random)) {
    bool is_late = settings[breaks] > 0 && (*kind)[lateness] == 3;
    for (int tries = 0; tries < 20; tries++) {
      Party party = random_party(recipe, rules, *kind, id, random);
      if ((is_late ? waiting_room : queue).join(party, since(party))) continue;
      if (is_late) late.push_back(party);
      break;
    }
    id++;
  }

  std::map<MatchId, std::vector<Invite>> matches;
  for (const Invite& invite : as_invites(queue.tick(200'000))) {
    matches[invite.match].push_back(invite);
  }
  if (settings[breaks] == 0) return queue.worst_tick_ms();

  for (auto& [match, invites] : matches) {
    invites.resize(settings[breaks] == 1 ? invites.size() - 1 : 1);
    for (const Invite& invite : invites) queue.accept(invite, 200'001);
  }
  for (const Party& party : late) assert(!queue.join(party, since(party)));
  queue.tick(220'000);
  return queue.worst_tick_ms();
}

Recipe changed(Recipe recipe, int changes, std::mt19937& random) {
  for (int i = 0; i < changes; i++) {
    int setting = random() % setting_choices.size(), trait = random() % trait_choices.size();
    if (random() % 3 == 0) {
      recipe.settings[setting] = random() % setting_choices[setting];
    } else {
      recipe.kinds[random() % recipe.kinds.size()][trait] = random() % trait_choices[trait];
    }
  }
  return recipe;
}

void report(const Recipe& recipe, double ms) {
  std::printf("%7.1f ms for", ms);
  for (int choice : recipe.settings) std::printf(" %d,", choice);
  for (const Kind& kind : recipe.kinds) {
    for (int choice : kind) std::printf("%d,", choice);
  }
  std::printf("\n");
  std::fflush(stdout);
  assert(ms < promised_ms);
}

// Takes the slowest of 40 random recipes, and changes it until 80 tries in a row gain little.
void climb(std::mt19937& random, std::time_t deadline) {
  Recipe worst{};
  double worst_ms = 0;
  for (int tries = 0, stale = 0; stale < 80 && std::time(nullptr) < deadline; tries++) {
    Recipe recipe = changed(worst, tries < 40 ? 500 : 1 + random() % 4, random);
    double ms = slowest_tick_ms(recipe);
    stale = ms > 1.08 * worst_ms ? 0 : stale + 1;
    if (ms > worst_ms) worst = recipe, worst_ms = ms;
  }
  report(worst, worst_ms);
}

}  // namespace

int main(int argc, char** argv) {
  for (const Recipe& recipe : once_slow) report(recipe, slowest_tick_ms(recipe));
  if (argc < 3) return 0;

  for (const Recipe& recipe : slowest_known) report(recipe, slowest_tick_ms(recipe));
  std::mt19937 random(std::stoi(argv[1]));
  std::time_t deadline = std::time(nullptr) + std::stoi(argv[2]);
  while (std::time(nullptr) < deadline) climb(random, deadline);
}
