// Hunts for slow ticks with two teams of up to six and 500 parties. A queue is made from a recipe,
// which is changed a little at a time, and a change is kept if it makes a tick slower. The hunt
// prints the slowest that it finds, for you to add to recipes.hpp.
//
//     hunt                  times the recipes that have been slow before
//     hunt SEED SECONDS     times the slowest known too, and then hunts for that long

#undef NDEBUG
#include <algorithm>
#include <cassert>
#include <cstdio>
#include <ctime>
#include <iostream>
#include <map>
#include <numeric>
#include <random>
#include <string>

#include "playtest.hpp"
#include "recipes.hpp"
#include "timed_queue.hpp"

using namespace playtest;

namespace {

constexpr int party_count = 500;
constexpr double promised_ms = 5'000;

int scale_of(const Recipe& recipe) { return recipe.max_gap == 1'000'000 ? 1000 : 1; }

Rules rules_of(const Recipe& recipe) {
  Rules rules;
  rules.seats_per_role = recipe.seats_per_role;
  if (auto most = recipe.team_limit) rules.team_limit = TeamLimit{std::min(*most, 50u), 25, *most};
  rules.premade_bonus = recipe.premade_bonus;
  rules.max_gap = recipe.max_gap;
  if (scale_of(recipe) > 1) rules.gap_step = 100'000;
  if (recipe.may_go_off_role) rules.off_role_after_ms = 150'000;
  return rules;
}

// A player who draws no role gets one of the last three.
std::uint64_t random_roles(const Kind& kind, int role_count, std::mt19937& random) {
  std::uint64_t roles = 0;
  for (int role = 0; role < role_count; role++) {
    if (int(random() % 100) < kind.role_percents[role]) roles |= 1 << role;
  }
  if (roles == 0) return 1 << (role_count - 1 - random() % std::min(role_count, 3));
  while (kind.plays_one_role) {
    if (std::uint64_t one = roles & 1 << random() % role_count) return one;
  }
  return roles;
}

Party random_party(const Recipe& recipe, const Kind& kind, int id, std::mt19937& random) {
  const auto& seats = recipe.seats_per_role;
  int team_size = std::accumulate(seats.begin(), seats.end(), 0);
  int players =
      kind.players == any_size ? 1 + random() % team_size : std::min(kind.players, team_size);
  int center = (kind.rating + 700 * (id % recipe.clusters)) * scale_of(recipe);
  int reach = kind.spread * scale_of(recipe);
  int mean = center + int(random() % (2 * reach + 1)) - reach;

  Party party{PartyId(id), Build(id % recipe.builds), {}};
  for (int nth = 0; nth < players; nth++) {
    std::uint64_t roles = random_roles(kind, seats.size(), random);
    int rating = mean + (kind.do_mates_differ ? int(random() % 201) - 100 : 0);
    rating -= rating % recipe.rounding;
    if (kind.is_one_point_up && nth == 0) rating++;
    party.players.push_back({PlayerId(id * 10 + nth), rating, roles});
  }
  return party;
}

std::vector<const Kind*> kinds_in_order(const Recipe& recipe, std::mt19937& random) {
  int total = 0;
  for (const Kind& kind : recipe.kinds) total += kind.share;

  std::vector<const Kind*> kinds;
  if (total == 0) return kinds;
  for (const Kind& kind : recipe.kinds) {
    kinds.insert(kinds.end(), (party_count * kind.share + total - 1) / total, &kind);
  }
  kinds.resize(party_count);
  if (recipe.is_shuffled) std::shuffle(kinds.begin(), kinds.end(), random);
  return kinds;
}

Millis joined_at(const Recipe& recipe, const Party& party) {
  return party.id * recipe.ms_between_joins;
}

// Joins the parties that are on time, and returns the late ones. A party whose roles clash is drawn
// again, and the waiting room finds that out for the late ones.
std::vector<Party> join_parties(const Recipe& recipe, TimedQueue& queue) {
  std::mt19937 random(recipe.seed);
  TimedQueue waiting_room(rules_of(recipe));
  std::vector<Party> late;
  int id = 0;
  for (const Kind* kind : kinds_in_order(recipe, random)) {
    bool is_late = kind->is_late && recipe.silent != Silent::nobody;
    for (int tries = 0; tries < 20; tries++) {
      Party party = random_party(recipe, *kind, id, random);
      if ((is_late ? waiting_room : queue).join(party, joined_at(recipe, party))) continue;
      if (is_late) late.push_back(party);
      break;
    }
    id++;
  }
  return late;
}

double slowest_tick_ms(const Recipe& recipe) {
  TimedQueue queue(rules_of(recipe));
  std::vector<Party> late = join_parties(recipe, queue);
  std::map<MatchId, std::vector<Invite>> matches;
  for (const Invite& invite : as_invites(queue.tick(200'000))) {
    matches[invite.match].push_back(invite);
  }
  if (recipe.silent == Silent::nobody) return queue.worst_tick_ms();

  for (auto& [match, invites] : matches) {
    invites.resize(recipe.silent == Silent::last_party ? invites.size() - 1 : 1);
    for (const Invite& invite : invites) queue.accept(invite, 200'001);
  }
  for (const Party& party : late) assert(!queue.join(party, joined_at(recipe, party)));
  queue.tick(220'000);
  return queue.worst_tick_ms();
}

// Sets a field to one of the choices. Those that are listed more than once are likelier.
struct Redraw {
  std::mt19937& random;

  template <typename T>
  void operator()(T& field, const std::vector<T>& choices) const {
    field = choices[random() % choices.size()];
  }
};

void change_setting(Recipe& recipe, std::mt19937& random) {
  Redraw redraw{random};
  switch (random() % 12) {
    case 0: recipe.seed = random() % 1000; return;
    case 1:
      return redraw(recipe.seats_per_role,
                    {{1, 1, 1, 1, 1, 1}, {1, 1, 1, 1, 1, 1}, {1, 1, 1, 1, 1}, {2, 2, 2}, {1, 2, 3},
                     {6}, {1, 1, 2, 2}, {1, 1, 1, 1}, {1, 0, 1, 1, 3}});
    case 2: return redraw(recipe.team_limit, {std::nullopt, 0, 1, 3, 10, 25, 50, 200});
    case 3: return redraw(recipe.premade_bonus, {0, 0, 30, 150});
    case 4: return redraw(recipe.max_gap, {1000, 1000, 1000, 500, 200, 1'000'000});
    case 5: return redraw(recipe.may_go_off_role, {false, false, false, true});
    case 6: return redraw(recipe.builds, {1, 1, 1, 1, 1, 3, 12, 31});
    case 7: return redraw(recipe.clusters, {1, 1, 1, 1, 1, 1, 4, 16});
    case 8: return redraw(recipe.rounding, {1, 1, 2, 50});
    case 9: return redraw(recipe.is_shuffled, {false, false, true});
    case 10: return redraw(recipe.ms_between_joins, {0, 1, 390});
    default:
      return redraw(recipe.silent,
                    {Silent::nobody, Silent::last_party, Silent::all_but_first_party});
  }
}

void change_kind(Kind& kind, std::mt19937& random) {
  Redraw redraw{random};
  switch (random() % (8 + kind.role_percents.size())) {
    case 0: return redraw(kind.share, {0, 1, 3, 10, 30, 60, 100, 200});
    case 1: return redraw(kind.players, {any_size, 1, 2, 3, 4, 5, 6});
    case 2: return redraw(kind.rating, {500, 750, 1000, 1250, 1500, 1751, 2001, 2251, 2501});
    case 3: return redraw(kind.spread, {0, 3, 20, 80, 250, 600, 1500});
    case 4: return redraw(kind.do_mates_differ, {false, false, true});
    case 5: return redraw(kind.is_one_point_up, {false, true});
    case 6: return redraw(kind.is_late, {false, false, false, true});
    case 7: return redraw(kind.plays_one_role, {false, false, true});
    default:
      int role = random() % kind.role_percents.size();
      return redraw(kind.role_percents[role], {0, 3, 15, 30, 50, 80, 100});
  }
}

Recipe changed(Recipe recipe, int changes, std::mt19937& random) {
  for (int i = 0; i < changes; i++) {
    if (random() % 3 == 0) {
      change_setting(recipe, random);
    } else {
      change_kind(recipe.kinds[random() % recipe.kinds.size()], random);
    }
  }
  return recipe;
}

template <typename Numbers>
std::string braced(const Numbers& numbers) {
  std::string text;
  for (int number : numbers) text += (text.empty() ? "" : ", ") + std::to_string(number);
  return "{" + text + "}";
}

// Prints a recipe in the form that recipes.hpp takes.
void print(const Recipe& recipe) {
  const char* const silent_names[] = {"nobody", "last_party", "all_but_first_party"};
  auto team_limit = recipe.team_limit ? std::to_string(*recipe.team_limit) : "std::nullopt";
  std::cout << std::boolalpha << "{.seed = " << recipe.seed
            << ", .seats_per_role = " << braced(recipe.seats_per_role)
            << ", .team_limit = " << team_limit << ", .premade_bonus = " << recipe.premade_bonus
            << ", .max_gap = " << recipe.max_gap << ", .may_go_off_role = " << recipe.may_go_off_role
            << ", .builds = " << recipe.builds << ", .clusters = " << recipe.clusters
            << ", .rounding = " << recipe.rounding << ", .is_shuffled = " << recipe.is_shuffled
            << ", .ms_between_joins = " << recipe.ms_between_joins
            << ", .silent = Silent::" << silent_names[int(recipe.silent)] << ", .kinds = {{\n";
  for (const Kind& kind : recipe.kinds) {
    if (kind.share == 0) continue;
    std::cout << "    {.share = " << kind.share << ", .players = " << kind.players
              << ", .role_percents = " << braced(kind.role_percents) << ", .rating = " << kind.rating
              << ", .spread = " << kind.spread << ", .do_mates_differ = " << kind.do_mates_differ
              << ", .is_one_point_up = " << kind.is_one_point_up << ", .is_late = " << kind.is_late
              << ", .plays_one_role = " << kind.plays_one_role << "},\n";
  }
  std::cout << "}}},\n";
}

// Prints the recipe's slowest tick, and holds it to the promise.
void report(const Recipe& recipe, double ms) {
  std::printf("%-52s %7.1f ms\n", recipe.name, ms);
  std::fflush(stdout);
  assert(ms < promised_ms);
}

// Takes the slowest of 40 random recipes, and changes it until 80 tries in a row gain little.
void climb(std::mt19937& random, std::time_t deadline) {
  Recipe worst{};
  double worst_ms = 0;
  for (int tries = 0, stale = 0; stale < 80 && std::time(nullptr) < deadline; tries++) {
    Recipe recipe = changed(worst, tries < 40 ? 500 : 1 + random() % 4, random);
    double ms = slowest_tick_ms(recipe);
    stale = ms > 1.08 * worst_ms ? 0 : stale + 1;
    if (ms > worst_ms) worst = recipe, worst_ms = ms;
  }
  print(worst);
  report(worst, worst_ms);
}

}  // namespace

int main(int argc, char** argv) {
  for (const Recipe& recipe : once_slow) report(recipe, slowest_tick_ms(recipe));
  if (argc < 3) return 0;

  for (const Recipe& recipe : slowest_known) report(recipe, slowest_tick_ms(recipe));
  std::mt19937 random(std::stoi(argv[1]));
  std::time_t deadline = std::time(nullptr) + std::stoi(argv[2]);
  while (std::time(nullptr) < deadline) climb(random, deadline);
}
