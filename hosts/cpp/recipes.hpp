// Recipes for queues of 500 parties, and the ones that the hunt has found to be slow.
#pragma once

#include <array>
#include <cstdint>
#include <optional>
#include <vector>

constexpr int any_size = 0;

// Parties that are drawn alike.
struct Kind {
  int share = 0;                       // The kinds divide the queue in proportion to these.
  int players = any_size;              // A party is never larger than a team.
  std::array<int, 6> role_percents{};  // The chance that a player wants each role.
  int rating = 1500;
  int spread = 0;                // How far a party's rating may be from `rating`.
  bool do_mates_differ = false;  // If so, each player is up to 100 points from their party's.
  bool is_one_point_up = false;  // The first player gets a point more, which upsets level teams.
  bool is_late = false;          // If any invites go unanswered, these join after the first tick.
  bool plays_one_role = false;   // Each player keeps just one of the roles that they drew.
};

// Who in each match doesn't answer. If anyone, a second tick has all of the repairs to make.
enum class Silent { nobody, last_party, all_but_first_party };

struct Recipe {
  const char* name = "found by the hunt";
  int seed = 0;
  std::vector<std::uint8_t> seats_per_role = {6};
  std::optional<std::uint32_t> team_limit = std::nullopt;  // Its largest value.
  int premade_bonus = 0;
  int max_gap = 1000;  // At a million, each `rating` and `spread` is a thousand times as large too.
  bool may_go_off_role = false;
  int builds = 1;            // Parties take these in turn.
  int clusters = 1;          // And these, each of which is rated 700 above the last.
  int rounding = 1;          // Ratings are rounded to a multiple of this.
  bool is_shuffled = false;  // Otherwise the kinds join one after another.
  int ms_between_joins = 0;
  Silent silent = Silent::nobody;
  std::array<Kind, 5> kinds{};
};

// These are quick enough to time with every run of the tests.
const Recipe once_slow[] = {
    // Nearly all are duos, so each team needs one of a few trios, and the teams have to be within a
    // point. Most drafts are short, but there's one for each party that's turned down, and then 29
    // repairs all fall through.
    {.name = "5v5, duos who need a scarce trio",
     .seed = 796, .seats_per_role = {1, 1, 1, 1, 1}, .team_limit = 1, .premade_bonus = 30,
     .may_go_off_role = true, .rounding = 2, .ms_between_joins = 1,
     .silent = Silent::all_but_first_party,
     .kinds = {{
         {.share = 1, .players = 6, .role_percents = {0, 3, 15, 3, 100}, .rating = 1250,
          .do_mates_differ = true},
         {.share = 200, .players = 2, .role_percents = {80, 50, 15, 30, 100}, .rating = 2001,
          .spread = 20, .do_mates_differ = true},
         {.share = 30, .players = 3, .role_percents = {0, 80, 3, 50, 15}, .rating = 2501,
          .spread = 600, .is_one_point_up = true, .plays_one_role = true},
     }}},

    // Nearly half are squads of four, who each need a solo from a crowd that's rated far above them.
    // The seats are easy to fill and the teams are hard to level, so the drafts are long.
    {.name = "5v5, squads of four far from their partners",
     .seed = 332, .seats_per_role = {1, 1, 1, 1, 1}, .team_limit = 200, .premade_bonus = 150,
     .max_gap = 1'000'000, .rounding = 50, .ms_between_joins = 390,
     .kinds = {{
         {.share = 30, .players = 4, .role_percents = {80, 80, 15, 15, 0}, .rating = 1751,
          .do_mates_differ = true},
         {.share = 3, .players = 3, .role_percents = {80, 100, 80, 15, 80}, .rating = 2251,
          .spread = 80, .is_one_point_up = true, .plays_one_role = true},
         {.share = 3, .players = 6, .role_percents = {30, 100, 80, 30, 15}, .rating = 750,
          .spread = 600},
         {.share = 30, .players = any_size, .role_percents = {100, 3, 30, 0, 30}, .rating = 2251,
          .spread = 250, .is_one_point_up = true},
         {.share = 1, .players = any_size, .role_percents = {3, 0, 30, 3, 15}, .rating = 2001},
     }}},

    // Full teams of one rating are matched at once. Then each match loses a team, and has to
    // rebuild it from late squads of four and much weaker solos. Many of the drafts give up.
    {.name = "6v6, repairs for full teams",
     .seed = 553, .seats_per_role = {2, 2, 2}, .team_limit = 10, .max_gap = 1'000'000,
     .rounding = 2, .ms_between_joins = 1, .silent = Silent::last_party,
     .kinds = {{
         {.share = 30, .players = 6, .role_percents = {50, 100, 30}, .rating = 1500,
          .is_one_point_up = true},
         {.share = 3, .players = 1, .role_percents = {3, 3, 30}, .rating = 2501, .spread = 80},
         {.share = 100, .players = 1, .role_percents = {3, 80, 3}, .rating = 1250, .spread = 80,
          .is_late = true},
         {.share = 60, .players = 4, .role_percents = {100, 15, 50}, .rating = 1500,
          .is_late = true},
     }}},
};

// These each take seconds, since their drafts use up the circle's allowance of work, or nearly.
const Recipe slowest_known[] = {
    // Trios are matched, and each match loses all but one party. Duos who are much stronger and
    // never play the last role then flood in. The teams have to be within 3 points in millions, so
    // over a thousand drafts give up.
    {.name = "6v6, trios repaired from strong duos",
     .seed = 647, .seats_per_role = {1, 1, 1, 1, 1, 1}, .team_limit = 3, .max_gap = 1'000'000,
     .rounding = 50, .ms_between_joins = 390, .silent = Silent::all_but_first_party,
     .kinds = {{
         {.share = 1, .players = 5, .role_percents = {50, 50, 3, 3, 0, 50}, .rating = 500,
          .is_one_point_up = true},
         {.share = 100, .players = 2, .role_percents = {80, 30, 3, 30, 50, 0}, .rating = 2001,
          .spread = 3, .do_mates_differ = true, .is_late = true},
         {.share = 100, .players = 3, .role_percents = {80, 80, 80, 100, 100, 80},
          .rating = 1500, .spread = 20, .do_mates_differ = true},
         {.share = 30, .players = any_size, .role_percents = {30, 0, 100, 3, 30, 30},
          .rating = 1250, .spread = 250, .is_one_point_up = true},
     }}},

    // Each match of two full teams loses one, and has to rebuild it within 3 points from late
    // squads of four and solos. Few solos play role 0, so each bound on a team's strength scans
    // most of the queue.
    {.name = "6v6, repairs for full teams, role 0 scarce",
     .seed = 486, .seats_per_role = {2, 2, 2}, .team_limit = 3, .premade_bonus = 150,
     .max_gap = 1'000'000, .rounding = 2, .silent = Silent::last_party,
     .kinds = {{
         {.share = 30, .players = 6, .role_percents = {30, 100, 30}, .rating = 1500,
          .is_one_point_up = true},
         {.share = 3, .players = 1, .role_percents = {50, 3, 3}, .rating = 2501, .spread = 80},
         {.share = 100, .players = 1, .role_percents = {3, 80, 100}, .rating = 1500,
          .spread = 80, .is_late = true},
         {.share = 60, .players = 4, .role_percents = {100, 15, 50}, .rating = 1500,
          .is_late = true},
     }}},

    // As for the trios above, but the teams may be 25 points apart. Fewer drafts give up, so the
    // lineup limit stays high for longer, and they do more work.
    {.name = "6v6, trios repaired from strong duos, wider limit",
     .seed = 647, .seats_per_role = {1, 1, 1, 1, 1, 1}, .team_limit = 25, .premade_bonus = 150,
     .max_gap = 1'000'000, .ms_between_joins = 390, .silent = Silent::all_but_first_party,
     .kinds = {{
         {.share = 1, .players = 5, .role_percents = {50, 15, 3, 0, 0, 50}, .rating = 500,
          .is_one_point_up = true},
         {.share = 100, .players = 2, .role_percents = {80, 30, 3, 30, 100, 0}, .rating = 2001,
          .spread = 3, .do_mates_differ = true, .is_one_point_up = true, .is_late = true},
         {.share = 100, .players = 3, .role_percents = {80, 50, 100, 100, 100, 80},
          .rating = 1250, .spread = 20, .do_mates_differ = true},
         {.share = 1, .players = any_size, .role_percents = {30, 15, 100, 15, 30, 30},
          .rating = 2251, .is_one_point_up = true},
     }}},

    // There are no repairs. Full teams are rated between a crowd of weak solos and one of strong
    // duos, and the teams have to be within a point. Few solos play role 2, so the bounds scan far.
    {.name = "6v6, full teams between weak solos and strong duos",
     .seed = 394, .seats_per_role = {1, 2, 3}, .team_limit = 1, .rounding = 2,
     .ms_between_joins = 1,
     .kinds = {{
         {.share = 30, .players = 6, .role_percents = {50, 50, 0}, .rating = 1500,
          .is_one_point_up = true},
         {.share = 3, .players = 1, .role_percents = {0, 100, 15}, .rating = 2501, .spread = 250},
         {.share = 100, .players = 1, .role_percents = {100, 80, 3}, .rating = 1250, .spread = 80},
         {.share = 60, .players = 2, .role_percents = {100, 15, 50}, .rating = 2001,
          .do_mates_differ = true, .is_one_point_up = true},
     }}},
};
