// The match assembler for C++17. This wraps the generated C interface in ordinary values, so that a
// lobby has nothing to free. It makes no decisions of its own.
#pragma once

#include <cstdint>
#include <optional>
#include <stdexcept>
#include <variant>
#include <vector>

// Otherwise the C types are hidden, and gcc warns about any class of the lobby's that holds one.
#ifndef STET_HIDES_NOTHING
#define STET_HIDES_NOTHING
#endif
#include "assembler.h"

namespace playtest {

using Millis = std::uint64_t;
using PlayerId = std::uint64_t;
using PartyId = std::uint64_t;
using MatchId = std::uint64_t;
using InviteId = std::uint64_t;
using Build = std::uint64_t;

// How far apart two teams' mean strengths may be. It widens after each `gap_interval_ms`.
using TeamLimit = assembler_TeamLimit;  // {initial, step, max}

struct Rules {
  std::uint8_t team_count = 2;
  std::vector<std::uint8_t> seats_per_role;  // For one team. A role is a position in this list.
  std::uint32_t initial_gap = 100;
  std::uint32_t gap_step = 50;
  Millis gap_interval_ms = 10'000;
  std::uint32_t max_gap = 1'000;
  std::optional<Millis> off_role_after_ms;  // If it's empty, nobody is ever put off role.
  Millis ready_timeout_ms = 15'000;
  Millis rejoin_window_ms = 300'000;
  // The most partial lineups that one search may try.
  std::uint32_t search_limit = assembler_default_search_limit;
  std::uint32_t premade_bonus = 0;  // What each party mate adds to a player's strength.
  std::optional<TeamLimit> team_limit = std::nullopt;  // If it's empty, there's no limit.
};

using Player = assembler_Player;  // {id, rating, preferred_roles}, where bit n is role n.
using Seat = assembler_Seat;      // {player, party, team, role}

struct Party {
  PartyId id;
  Build build;
  std::vector<Player> players;
};

// Ask each of these players whether they're ready, and report their replies with `id`.
struct Invite {
  InviteId id;
  MatchId match;
  PartyId party;
  std::vector<PlayerId> players;
};

// Everyone has accepted, so start a server.
struct Launch {
  MatchId match;
  Build build;
  std::vector<Seat> seats;
};

// Close the party's ready check. It's already waiting again.
struct Requeue {
  MatchId match;
  PartyId party;
  Millis waiting_since;
};

enum class DismissReason {
  declined = assembler_DismissReason_declined,
  timed_out = assembler_DismissReason_timed_out,
};

// The party failed its ready check, and is out of the queue.
struct Dismiss {
  MatchId match;
  PartyId party;
  DismissReason reason;
  std::vector<PlayerId> at_fault;
};

using Instruction = std::variant<Invite, Launch, Requeue, Dismiss>;

enum class Refusal {
  empty_party = assembler_Refusal_empty_party,
  party_too_large = assembler_Refusal_party_too_large,
  repeated_player = assembler_Refusal_repeated_player,
  unknown_role = assembler_Refusal_unknown_role,
  roles_clash = assembler_Refusal_roles_clash,
  party_already_queued = assembler_Refusal_party_already_queued,
  player_already_queued = assembler_Refusal_player_already_queued,
  unknown_party = assembler_Refusal_unknown_party,
  invite_closed = assembler_Refusal_invite_closed,
  not_invited = assembler_Refusal_not_invited,
};

// A refused call changes nothing, and has no instructions.
struct [[nodiscard]] Outcome {
  std::optional<Refusal> refusal;
  std::vector<Instruction> instructions;
};

struct Status {
  Millis waiting_since;
  std::optional<MatchId> pending_match;
};

// The queue of one game mode. Only one thread may use it at a time.
//
// If the library runs out of memory or finds a bug of its own, the call throws std::runtime_error,
// and so does every later one. The lobby can then make a new Assembler, and join its parties again.
class Assembler {
 public:
  // Throws std::invalid_argument if the rules can't work.
  explicit Assembler(Rules rules) {
    assembler_Rules raw{};
    raw.team_count = rules.team_count;
    raw.seats_per_role = {rules.seats_per_role.data(), rules.seats_per_role.size(), 0};
    raw.initial_gap = rules.initial_gap;
    raw.gap_step = rules.gap_step;
    raw.gap_interval_ms = rules.gap_interval_ms;
    raw.max_gap = rules.max_gap;
    if (rules.off_role_after_ms) raw.off_role_after_ms = {true, *rules.off_role_after_ms};
    raw.ready_timeout_ms = rules.ready_timeout_ms;
    raw.rejoin_window_ms = rules.rejoin_window_ms;
    raw.search_limit = rules.search_limit;
    raw.premade_bonus = rules.premade_bonus;
    if (rules.team_limit) raw.team_limit = {true, *rules.team_limit};

    assembler_AssemblerOrBadRules result;
    check(assembler_try_Assembler_new(&heap_, &raw, &result));
    if (result.kind == assembler_AssemblerOrBadRules_failed) {
      throw std::invalid_argument(describe(result.failed));
    }
    handle_ = result.ok;
  }

  Assembler(const Assembler&) = delete;
  Assembler& operator=(const Assembler&) = delete;

  [[nodiscard]] std::optional<Refusal> join(Party party, Millis now) {
    assembler_Party raw{};
    raw.id = party.id;
    raw.build = party.build;
    raw.players = {party.players.data(), party.players.size(), 0};

    assembler_NothingOrRefusal result;
    check(assembler_try_Assembler_join(&heap_, &handle_, &raw, now, &result));
    if (result.kind == assembler_NothingOrRefusal_failed) return Refusal{result.failed};
    return std::nullopt;
  }

  Outcome leave(PartyId party, Millis now) {
    assembler_InstructionListOrRefusal result;
    check(assembler_try_Assembler_leave(&heap_, &handle_, party, now, &result));
    return take(result);
  }

  // The party keeps its waiting time. If this moves it out of a pending match, it's requeued.
  Outcome report_build(PartyId party, Build build, Millis now) {
    assembler_InstructionListOrRefusal result;
    check(assembler_try_Assembler_report_build(&heap_, &handle_, party, build, now, &result));
    return take(result);
  }

  Outcome accept(InviteId invite, PlayerId player, Millis now) {
    assembler_InstructionListOrRefusal result;
    check(assembler_try_Assembler_accept(&heap_, &handle_, invite, player, now, &result));
    return take(result);
  }

  Outcome decline(InviteId invite, PlayerId player, Millis now) {
    assembler_InstructionListOrRefusal result;
    check(assembler_try_Assembler_decline(&heap_, &handle_, invite, player, now, &result));
    return take(result);
  }

  [[nodiscard]] std::vector<Instruction> tick(Millis now) {
    assembler_InstructionList result;
    check(assembler_try_Assembler_tick(&heap_, &handle_, now, &result));
    return take(result);
  }

  std::optional<Status> status(PartyId party) const {
    assembler_StatusOrNone result;
    check(assembler_try_Assembler_status(&heap_, &handle_, party, &result));
    if (!result.is_some) return std::nullopt;

    Status found{result.value.waiting_since, std::nullopt};
    if (result.value.pending_match.is_some) found.pending_match = result.value.pending_match.value;
    return found;
  }

  // While this is 0, no match has been missed on account of `search_limit`.
  std::uint64_t abandoned_searches() const {
    std::uint64_t result;
    check(assembler_try_Assembler_abandoned_searches(&heap_, &handle_, &result));
    return result;
  }

 private:
  // This holds all of the handle's memory, so freeing it frees the handle too.
  struct Heap : assembler_Heap {
    ~Heap() { assembler_free_heap(this); }
  };

  static void check(assembler_TryStatus status) {
    if (status == assembler_HEAP_LOST) throw std::runtime_error("an earlier call lost this queue");
    if (status != assembler_RETURNED) throw std::runtime_error(assembler_stopped());
  }

  static const char* describe(assembler_BadRules problem) {
    switch (problem) {
      case assembler_BadRules_no_seats: return "a match needs at least one team and one seat";
      case assembler_BadRules_too_many_roles: return "there can be at most 64 roles";
      case assembler_BadRules_max_gap_below_initial: return "max_gap is less than initial_gap";
      case assembler_BadRules_zero_interval: return "gap_interval_ms is zero";
      case assembler_BadRules_zero_timeout: return "ready_timeout_ms is zero";
      case assembler_BadRules_zero_search_limit: return "search_limit is zero";
      case assembler_BadRules_max_team_limit_below_initial:
        return "team_limit's max is less than its initial value";
    }
    throw std::logic_error("playtest.hpp is older than the library");
  }

  template <typename List>
  static auto to_vector(const List& list) {
    return std::vector(list.data, list.data + list.size);
  }

  static Instruction convert(const assembler_Instruction& raw) {
    switch (raw.kind) {
      case assembler_Instruction_invite:
        return Invite{raw.invite.id, raw.invite.match_id, raw.invite.party,
                      to_vector(raw.invite.players)};
      case assembler_Instruction_launch:
        return Launch{raw.launch.match_id, raw.launch.build, to_vector(raw.launch.seats)};
      case assembler_Instruction_requeue:
        return Requeue{raw.requeue.match_id, raw.requeue.party, raw.requeue.waiting_since};
      case assembler_Instruction_dismiss:
        return Dismiss{raw.dismiss.match_id, raw.dismiss.party, DismissReason{raw.dismiss.reason},
                       to_vector(raw.dismiss.at_fault)};
    }
    throw std::logic_error("playtest.hpp is older than the library");
  }

  std::vector<Instruction> take(assembler_InstructionList& list) {
    std::vector<Instruction> instructions;
    for (std::size_t i = 0; i < list.size; i++) instructions.push_back(convert(list.data[i]));
    check(assembler_try_drop_InstructionList(&heap_, &list));
    return instructions;
  }

  Outcome take(assembler_InstructionListOrRefusal& result) {
    if (result.kind == assembler_InstructionListOrRefusal_ok) return {std::nullopt, take(result.ok)};
    return {Refusal{result.failed}, {}};
  }

  mutable Heap heap_{};
  assembler_Assembler handle_;
};

}  // namespace playtest
