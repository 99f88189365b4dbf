// Forms balanced matches from a thin queue. The lobby reports what its players do and what time it
// is, and carries out the instructions that it gets back.

import ./core/party { Party, PartyId, PlayerId }
import ./core/queue { Queue }
import ./core/rules { BadRules, Millis, Rules, max_roles }
import ./core/seating { assign_roles, role_choices }

// Why a call was refused. A refused call changes nothing.
pub type Refusal =
  | empty_party
  // The party has more players than a team.
  | party_too_large
  // The party lists one player twice.
  | repeated_player
  // A player prefers a role that the rules don't have.
  | unknown_role
  // No team could ever give all of the party's players a role.
  | roles_clash
  | party_already_queued
  | player_already_queued
  | unknown_party

pub data Status { waiting_since: Millis }

// The queue of one game mode.
pub type Assembler { rules: Rules, queue: Queue }
  claim @rules.problem() is none

export fn Assembler.new(rules: Rules) -> Assembler fails BadRules {
  if rules.problem() is some(problem) { fail problem }
  Assembler { rules, queue: Queue.new() }
}

// Puts a party in the queue.
export fn Assembler.join(edit self, party: Party, now: Millis) fails Refusal {
  claim if fails { identical(self, old self) }
  claim if succeeds { @queue.tickets.get(party.id)?.party == party }

  if party_problem(@rules, party) is some(problem) { fail problem }
  if @queue.tickets.has(party.id) { fail :party_already_queued }
  if party.players.any(player => @queue.has_player(player.id)) { fail :player_already_queued }

  @queue.add(party, now)
}

// Returns the reason, if there is one, why a party could never play under these rules.
fn party_problem(rules: Rules, party: Party) -> Refusal? {
  if party.players.is_empty() { return :empty_party }
  if party.players.size > rules.team_size() { return :party_too_large }
  if Set.of(party.player_ids()).size < party.players.size { return :repeated_player }

  role_count = rules.seats_per_role.size
  for player in party.players {
    if role_count < max_roles and (player.preferred_roles >> role_count) != 0 {
      return :unknown_role
    }
  }

  choices = role_choices(party.players, rules.off_role_after_ms is not none)
  if assign_roles(rules.seats_per_role, choices) is none { :roles_clash } else { none }
}

// Takes a party out of the queue.
export fn Assembler.leave(edit self, party: PartyId) fails Refusal {
  if not @queue.tickets.has(party) { fail :unknown_party }
  @queue.remove(party)
}

// Returns none if the party isn't in the queue.
export fn Assembler.status(self, party: PartyId) -> Status? {
  ticket = try @queue.tickets.get(party)
  Status { waiting_since: ticket.since }
}
