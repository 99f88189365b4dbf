// Checks that each call, instruction and refusal crosses between C++ and the library intact.

#undef NDEBUG
#include <cassert>
#include <cstdio>
#include <cstdlib>
#include <limits>

#include "playtest.hpp"

using namespace playtest;

namespace {

constexpr std::uint64_t tank = 1, healer = 2;

Rules duel() {
  Rules rules;
  rules.seats_per_role = {1};
  return rules;
}

// Party 3's player is 30.
Party solo(PartyId id, std::int32_t rating = 1000) { return {id, 77, {{id * 10, rating, 0}}}; }

template <typename Error, typename Call>
bool throws(Call call) {
  try {
    call();
  } catch (const Error&) {
    return true;
  }
  return false;
}

void launches_a_party_together_in_its_roles() {
  Rules rules;
  rules.seats_per_role = {1, 1};
  rules.off_role_after_ms = 500;
  Assembler queue(rules);
  assert(!queue.join({1, 77, {{10, 1000, healer}, {11, 1000, tank}}}, 0));
  assert(!queue.join({2, 77, {{20, 1000, tank}}}, 0));
  assert(!queue.join({3, 78, {{30, 1000, healer}}}, 0));
  assert(!queue.join({4, 77, {{40, 1000, tank}}}, 1));
  assert(queue.tick(499).empty());

  std::vector<Instruction> last;
  for (const auto& instruction : queue.tick(500)) {
    const auto& invite = std::get<Invite>(instruction);
    assert(queue.status(invite.party)->pending_match == invite.match);
    for (PlayerId player : invite.players) {
      assert(last.empty());
      last = queue.accept(invite.id, player, 600).instructions;
    }
  }

  const auto& launch = std::get<Launch>(last.at(0));
  assert(launch.match == 1 && launch.build == 77 && launch.seats.size() == 4);
  const Seat expected[] = {{11, 1, 0, 0}, {10, 1, 0, 1}, {40, 4, 1, 0}, {20, 2, 1, 1}};
  for (int i = 0; i < 4; i++) {
    const Seat& seat = launch.seats[i];
    assert(seat.player == expected[i].player && seat.party == expected[i].party);
    assert(seat.team == expected[i].team && seat.role == expected[i].role);
  }
  assert(!queue.status(1) && queue.status(3));
}

void replaces_a_decline_and_requeues_after_a_timeout() {
  Assembler queue(duel());
  for (PartyId id : {1, 2, 3}) assert(!queue.join(solo(id), 100 + id));
  auto invites = queue.tick(1000);
  auto first = std::get<Invite>(invites.at(0)), second = std::get<Invite>(invites.at(1));
  assert(!queue.accept(first.id, 10, 1500).refusal);

  auto repair = queue.decline(second.id, 20, 2000).instructions;
  auto declined = std::get<Dismiss>(repair.at(0));
  assert(declined.match == first.match && declined.party == 2);
  assert(declined.reason == DismissReason::declined);
  assert(declined.at_fault == std::vector<PlayerId>{20});
  auto replacement = std::get<Invite>(repair.at(1));
  assert(replacement.party == 3 && replacement.match == first.match);

  assert(queue.tick(16'999).empty());
  auto ending = queue.tick(17'000);
  assert(std::get<Dismiss>(ending.at(0)).reason == DismissReason::timed_out);
  auto requeue = std::get<Requeue>(ending.at(1));
  assert(requeue.match == first.match && requeue.party == 1 && requeue.waiting_since == 101);
  assert(queue.status(1)->waiting_since == 101 && !queue.status(1)->pending_match);
}

void widens_the_gap() {
  Assembler queue(duel());
  assert(!queue.join(solo(1, -100), 0) && !queue.join(solo(2, 100), 0));
  assert(queue.tick(19'999).empty());
  assert(queue.tick(20'000).size() == 2);
}

// None of these numbers is a default, and no two are equal, so each has to reach its own field.
void follows_the_lobbys_own_gap() {
  Rules rules = duel();
  rules.initial_gap = 7;
  rules.gap_step = 20;
  rules.gap_interval_ms = 300;
  rules.max_gap = 55;
  auto are_matched = [&](std::int32_t distance, Millis now) {
    Assembler queue(rules);
    assert(!queue.join(solo(1, 0), 0) && !queue.join(solo(2, distance), 0));
    return !queue.tick(now).empty();
  };

  assert(are_matched(7, 0) && !are_matched(8, 299));
  assert(are_matched(27, 300) && !are_matched(28, 599));
  assert(are_matched(55, 900) && !are_matched(56, 1'000'000));
}

void follows_the_lobbys_own_team_limit_and_bonus() {
  Rules rules;
  rules.seats_per_role = {2};
  auto are_matched = [&](std::int32_t duo, Millis now) {
    Assembler queue(rules);
    assert(!queue.join({1, 77, {{10, duo, 0}, {11, duo, 0}}}, 0));
    assert(!queue.join(solo(2, 0), 0) && !queue.join(solo(3, 0), 0));
    return !queue.tick(now).empty();
  };

  assert(rules.premade_bonus == 0 && are_matched(100, 0));
  rules.premade_bonus = 3;
  rules.team_limit = TeamLimit{7, 20, 55};
  assert(are_matched(4, 0) && !are_matched(5, 9'999));
  assert(are_matched(24, 10'000) && !are_matched(25, 19'999));
  assert(are_matched(52, 30'000) && !are_matched(53, 1'000'000));
}

void keeps_a_party_mates_wait_for_the_rejoin_window() {
  Rules rules;
  rules.team_count = 1;
  rules.seats_per_role = {2};
  auto waiting_since_on_rejoining = [&](Millis now) {
    Assembler queue(rules);
    assert(!queue.join({1, 77, {{10, 1000, 0}, {11, 1000, 0}}}, 5));
    auto invite = std::get<Invite>(queue.tick(900).at(0));
    assert(!queue.accept(invite.id, 10, 950).refusal);
    assert(!queue.decline(invite.id, 11, 1000).refusal);
    assert(!queue.join(solo(1), now));
    return queue.status(1)->waiting_since;
  };

  assert(waiting_since_on_rejoining(300'999) == 5);
  assert(waiting_since_on_rejoining(301'000) == 301'000);
  rules.rejoin_window_ms = 700;
  assert(waiting_since_on_rejoining(1699) == 5);
  assert(waiting_since_on_rejoining(1700) == 1700);
}

void repairs_the_match_of_a_party_that_leaves() {
  Assembler queue(duel());
  for (PartyId id : {4, 5, 6}) assert(!queue.join(solo(id), 100 + id));
  auto first = std::get<Invite>(queue.tick(1000).at(0));
  assert(!queue.accept(first.id, 40, 1000).refusal);

  auto repair = queue.leave(5, 2000).instructions;
  auto replacement = std::get<Invite>(repair.at(0));
  assert(repair.size() == 1 && replacement.party == 6 && replacement.match == first.match);
  assert(queue.tick(16'999).empty());

  auto ending = queue.leave(6, 16'999).instructions;
  auto requeue = std::get<Requeue>(ending.at(0));
  assert(ending.size() == 1 && requeue.match == first.match);
  assert(requeue.party == 4 && requeue.waiting_since == 104);
}

void launches_on_the_build_that_was_reported() {
  constexpr auto patched = std::numeric_limits<Build>::max();
  Assembler queue(duel());
  assert(!queue.join(solo(4), 104) && !queue.join({5, patched, {{50, 1000, 0}}}, 105));
  assert(queue.tick(1000).empty());

  auto outcome = queue.report_build(4, patched, 2000);
  assert(!outcome.refusal && outcome.instructions.empty());
  assert(queue.status(4)->waiting_since == 104);

  auto invites = queue.tick(3000);
  assert(!queue.accept(std::get<Invite>(invites.at(0)).id, 40, 3000).refusal);
  auto last = queue.accept(std::get<Invite>(invites.at(1)).id, 50, 3000).instructions;
  assert(std::get<Launch>(last.at(0)).build == patched);
  assert(queue.report_build(4, 77, 4000).refusal == Refusal::unknown_party);
}

void repairs_the_match_of_a_party_that_changes_build() {
  Assembler queue(duel());
  for (PartyId id : {4, 5, 6}) assert(!queue.join(solo(id), 100 + id));
  auto first = std::get<Invite>(queue.tick(1000).at(0));
  assert(!queue.accept(first.id, 40, 1000).refusal);

  auto repair = queue.report_build(5, 78, 2000).instructions;
  auto requeue = std::get<Requeue>(repair.at(0));
  assert(requeue.match == first.match && requeue.party == 5 && requeue.waiting_since == 105);
  auto replacement = std::get<Invite>(repair.at(1));
  assert(repair.size() == 2 && replacement.party == 6 && replacement.match == first.match);
  assert(queue.tick(16'999).empty() && !queue.tick(17'000).empty());
}

void closes_an_invite_at_the_lobbys_own_timeout() {
  Rules rules = duel();
  rules.ready_timeout_ms = 400;
  Assembler queue(rules);
  assert(!queue.join(solo(1), 0) && !queue.join(solo(2), 0));
  auto invite = std::get<Invite>(queue.tick(1000).at(0));
  assert(queue.tick(1399).empty());
  assert(queue.accept(invite.id, 10, 1400).refusal == Refusal::invite_closed);
  assert(queue.decline(invite.id, 10, 1400).refusal == Refusal::invite_closed);
  assert(queue.tick(1400).size() == 2);
}

void counts_a_search_that_reaches_the_lobbys_own_limit() {
  Rules rules;
  rules.seats_per_role = {2};
  rules.search_limit = 1;
  Assembler queue(rules);
  assert(!queue.join({1, 77, {{10, 1000, 0}, {11, 1000, 0}}}, 0));
  assert(!queue.join(solo(2), 0) && !queue.join(solo(3), 0));
  assert(queue.abandoned_searches() == 0);
  assert(queue.tick(0).empty() && queue.abandoned_searches() == 1);
}

void refuses_bad_calls() {
  Assembler queue(duel());
  assert(queue.join({1, 77, {}}, 0) == Refusal::empty_party);
  assert(!queue.join(solo(1), 0));
  assert(queue.join(solo(1), 0) == Refusal::party_already_queued);
  assert(queue.accept(5, 10, 0).refusal == Refusal::invite_closed);
  assert(queue.decline(5, 10, 0).refusal == Refusal::invite_closed);
  assert(!queue.leave(1, 0).refusal);
  assert(queue.leave(1, 0).refusal == Refusal::unknown_party);
}

void says_which_players_it_refuses() {
  Rules rules;
  rules.team_count = 1;
  rules.seats_per_role = {1, 1};
  Assembler queue(rules);
  auto join = [&](PartyId id, std::vector<Player> players) {
    return queue.join({id, 77, players}, 0);
  };

  assert(join(1, {{10, 0, 0}, {11, 0, 0}, {12, 0, 0}}) == Refusal::party_too_large);
  assert(join(1, {{10, 0, 0}, {10, 0, 0}}) == Refusal::repeated_player);
  assert(join(1, {{10, 0, 4}}) == Refusal::unknown_role);
  assert(join(1, {{10, 0, tank}, {11, 0, tank}}) == Refusal::roles_clash);
  assert(!join(1, {{10, 0, tank}, {11, 0, healer}}));
  assert(join(2, {{11, 0, 0}}) == Refusal::player_already_queued);
  auto invite = std::get<Invite>(queue.tick(0).at(0));
  assert(queue.accept(invite.id, 12, 0).refusal == Refusal::not_invited);
}

void throws_for_bad_rules() {
  assert(throws<std::invalid_argument>([] { Assembler queue{Rules{}}; }));

  Rules narrowing = duel();
  narrowing.team_limit = TeamLimit{50, 25, 49};
  assert(throws<std::invalid_argument>([&] { Assembler queue(narrowing); }));
}

void takes_the_most_extreme_numbers() {
  constexpr auto most = std::numeric_limits<std::uint64_t>::max();
  Rules rules = duel();
  rules.gap_step = rules.max_gap = std::numeric_limits<std::uint32_t>::max();
  rules.gap_interval_ms = 1;
  rules.ready_timeout_ms = rules.rejoin_window_ms = most;
  Assembler queue(rules);
  assert(!queue.join({most, most, {{most, std::numeric_limits<std::int32_t>::max(), 0}}}, 0));
  assert(!queue.join({0, most, {{0, std::numeric_limits<std::int32_t>::min(), 0}}}, most));

  auto invites = queue.tick(most);
  assert(!queue.accept(std::get<Invite>(invites.at(0)).id, most, most).refusal);
  assert(queue.accept(std::get<Invite>(invites.at(1)).id, 0, 0).instructions.size() == 1);
}

void drafts_with_the_most_extreme_numbers() {
  constexpr auto most = std::numeric_limits<std::uint32_t>::max();
  constexpr auto top = std::numeric_limits<std::int32_t>::max();
  constexpr auto bottom = std::numeric_limits<std::int32_t>::min();
  constexpr auto now = std::numeric_limits<Millis>::max();
  Rules rules;
  rules.seats_per_role = {2};
  rules.initial_gap = rules.max_gap = rules.premade_bonus = most;
  rules.gap_interval_ms = 1;
  rules.team_limit = TeamLimit{0, most, most};
  Assembler queue(rules);
  assert(!queue.join({1, 77, {{10, top, 0}, {11, top, 0}}}, 0));
  assert(!queue.join(solo(2, bottom), 0));
  assert(!queue.join(solo(3, top), 0) && !queue.join(solo(4, top), 0));

  for (const auto& instruction : queue.tick(now)) {
    const auto& invite = std::get<Invite>(instruction);
    for (PlayerId player : invite.players) assert(!queue.accept(invite.id, player, now).refusal);
  }
  assert(!queue.status(1) && queue.status(2) && !queue.status(3) && !queue.status(4));
}

bool has_memory = true;

const assembler_Allocator allocator = {
    [](std::size_t size) { return has_memory ? std::malloc(size) : nullptr; },
    [](std::size_t size) { return has_memory ? std::calloc(1, size) : nullptr; },
    [](void* block, std::size_t size) { return has_memory ? std::realloc(block, size) : nullptr; },
    std::free,
};

void loses_only_the_queue_that_runs_out_of_memory() {
  Assembler starved(duel()), healthy(duel());
  assert(!healthy.join(solo(1), 0));

  has_memory = false;
  assert(throws<std::runtime_error>([&] {
    for (PartyId id = 0; id < 10'000; id++) assert(!starved.join(solo(id), 0));
  }));
  has_memory = true;

  assert(throws<std::runtime_error>([&] { return starved.tick(0); }));
  assert(!healthy.join(solo(2), 0) && healthy.tick(0).size() == 2);
}

}  // namespace

int main() {
  assembler_use_allocator(&allocator);
  launches_a_party_together_in_its_roles();
  replaces_a_decline_and_requeues_after_a_timeout();
  widens_the_gap();
  follows_the_lobbys_own_gap();
  follows_the_lobbys_own_team_limit_and_bonus();
  keeps_a_party_mates_wait_for_the_rejoin_window();
  repairs_the_match_of_a_party_that_leaves();
  launches_on_the_build_that_was_reported();
  repairs_the_match_of_a_party_that_changes_build();
  closes_an_invite_at_the_lobbys_own_timeout();
  counts_a_search_that_reaches_the_lobbys_own_limit();
  refuses_bad_calls();
  says_which_players_it_refuses();
  throws_for_bad_rules();
  takes_the_most_extreme_numbers();
  drafts_with_the_most_extreme_numbers();
  loses_only_the_queue_that_runs_out_of_memory();
  std::puts("The C++ tests passed.");
}
