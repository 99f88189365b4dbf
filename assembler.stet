// Forms balanced matches from a thin queue. The lobby reports what its players do and what time it
// is, and carries out the instructions that it gets back.

part guarantees/fairness, guarantees/instructions, guarantees/replies, guarantees/waits

import ./core/kept_waits { KeptWaits }
import ./core/ledger { Ledger, usual_search_limit }
import ./core/lineup { Launch, line_up }
import ./core/party { Build, Party, PartyId, PlayerId }
import ./core/pick { Pick }
import ./core/queue { Queue, Ticket, order_is_kept_through }
import ./core/ready_checks { Invite, InviteId, MatchId, ReadyChecks }
import ./core/rules { BadRules, Millis, Rules, elapsed, max_roles }
import ./core/seating { assign_roles, role_choices }
import ./core/selection { counts_abandoned, find_matches, find_replacements, is_fair, is_picked }

// playtest.hpp takes its default from here, since a circle's allowance of work is scaled to it.
export const default_search_limit: u32 = usual_search_limit

// What the lobby has to do. Carry out a call's instructions in order.
pub type Instruction = invite(Invite) | launch(Launch) | requeue(Requeue) | dismiss(Dismiss)

// The party's invite is void, because its match fell through or it changed build. It's already
// waiting again.
pub data Requeue { match_id: MatchId, party: PartyId, waiting_since: Millis }

// The party failed its ready check, and is out of the queue. Its players who aren't at fault
// keep their waiting time if they join again within `rejoin_window_ms`.
pub data Dismiss {
  match_id: MatchId,
  party: PartyId,
  reason: DismissReason,
  at_fault: List<PlayerId>,
}

pub type DismissReason = declined | timed_out

// Why a call was refused. A refused call changes nothing.
pub type Refusal =
  | empty_party
  // The party has more players than a team.
  | party_too_large
  // The party lists one player twice.
  | repeated_player
  // A player prefers a role that the rules don't have.
  | unknown_role
  // No team could ever give all of the party's players a role.
  | roles_clash
  | party_already_queued
  | player_already_queued
  | unknown_party
  // The invite was never sent, or is over. A reply that was delayed may well get this.
  | invite_closed
  // The invite is for a party that the player isn't in.
  | not_invited

pub data Status { waiting_since: Millis, pending_match: MatchId? }

// The queue of one game mode.
pub type Assembler {
  rules: Rules,
  queue: Queue,
  checks: ReadyChecks,
  kept_waits: KeptWaits,
  abandoned: u64 = 0,
}
  claim @rules.problem() is none
  claim every method { @rules == old @rules }
  claim every method { @abandoned >= old @abandoned }
  claim @kept_waits.window == @rules.rejoin_window_ms
  claim every party, _ in @checks.invitations { @queue.tickets.has(party) }
  // No call changes the members or the waiting time of a party that stays in the queue.
  claim every method { @queue.keeps_waits_of(old @queue) }
  // A party stays on its build until it reports another.
  claim every method except [report_build] { @queue.keeps_tickets_of(old @queue) }
  // No invite's id is used twice, since each call numbers its invites on from this.
  claim every method { @checks.last_invite >= old @checks.last_invite }
  // No other call accepts for a player, or carries their answer over to a new invite.
  claim every method except [accept] { @checks.keeps_answers_of(old @checks) }
  // A player's wait is in their ticket or is kept for them, but never both.
  claim every _, ticket in @queue.tickets {
    every player in ticket.party.players { not @kept_waits.waits.has(player.id) }
  }
  // A kept wait lasts until its player joins, or until a tick finds that it has run out.
  claim every method except [join, tick] {
    every player, wait in old @kept_waits.waits { @kept_waits.waits.get(player) == wait }
  }

export fn Assembler.new(rules: Rules) -> Assembler fails BadRules {
  claim if succeeds { result.rules == rules and result.queue.tickets.is_empty() }

  if rules.problem() is some(problem) { fail problem }
  Assembler {
    rules,
    queue: Queue.new(),
    checks: ReadyChecks.new(),
    kept_waits: KeptWaits.new(rules.rejoin_window_ms),
  }
}

// Puts a party in the queue. If any of its players has a waiting time kept from a dismissal, the
// party gets the longest of those.
export fn Assembler.join(edit self, party: Party, now: Millis) fails Refusal {
  claim if fails { identical(self, old self) }
  claim succeeds
    == (party_problem(@rules, party) is none
      and not (old @queue.tickets).has(party.id)
      and every player in party.players { not (old @queue).has_player(player.id) })

  claim if succeeds { @queue.tickets.get(party.id)?.party == party }
  claim identical(@checks, old @checks) and every other: PartyId {
    other == party.id or @standing(other) == (old self).standing(other)
  }

  // The party's wait is the longest that any of its players is owed, and theirs are used up.
  claim if succeeds {
    @status(party.id) is some(status)
      and status.pending_match is none
      and every player in party.players {
        status.waiting_since <= (old @kept_waits).owed_since(player.id, now)
          and not @kept_waits.waits.has(player.id)
      }
      and any player in party.players {
        status.waiting_since == (old @kept_waits).owed_since(player.id, now)
      }
  }

  claim every player: PlayerId {
    party.has(player) or @kept_waits.waits.get(player) == (old @kept_waits).waits.get(player)
  }

  if party_problem(@rules, party) is some(problem) { fail problem }
  if @queue.tickets.has(party.id) { fail :party_already_queued }
  if party.players.any(player => @queue.has_player(player.id)) { fail :player_already_queued }

  @queue.add(party, @kept_waits.redeem(party.player_ids(), now))
}

// Returns the reason, if there is one, why a party could never play under these rules.
fn party_problem(rules: Rules, party: Party) -> Refusal? {
  if party.players.is_empty() { return :empty_party }
  if party.players.size > rules.team_size() { return :party_too_large }
  if Set.of(party.player_ids()).size < party.players.size { return :repeated_player }

  role_count = rules.seats_per_role.size
  for player in party.players {
    if role_count < max_roles and (player.preferred_roles >> role_count) != 0 {
      return :unknown_role
    }
  }

  choices = role_choices(party.players, rules.off_role_after_ms is not none)
  if assign_roles(rules.seats_per_role, choices) is none { :roles_clash } else { none }
}

// Takes a party out of the queue, and out of its pending match if it has one.
export fn Assembler.leave(edit self, party: PartyId, now: Millis) -> List<Instruction>
    fails Refusal {
  claim if fails { identical(self, old self) }
  claim succeeds == (old @queue.tickets).has(party)
  claim if succeeds { @is_told_after_leaving(party, result, old self) }
  claim @matches_fairly(old self, now)
  claim counts_abandoned((old self).abandoned_searches(), @abandoned_searches())
  claim every id, ticket in old @queue.tickets {
    if id != party and (old self).is_in_good_standing(ticket.party, now) {
      @queue.tickets.get(id) == ticket
    }
  }

  claim every id, ticket in old @queue.tickets {
    if id == party {
      every player in ticket.party.players { not @kept_waits.waits.has(player.id) }
    } else {
      @honors_acceptances(ticket, old self, now)
    }
  }

  status = @status(party) else fail :unknown_party
  @remove(party)

  // Its players are outsiders by now, so the repair won't keep a wait for them.
  prove every player in (old @queue.tickets)[party].party.players {
    not @queue.has_player(player.id) and not @kept_waits.waits.has(player.id)
  }

  match_id = status.pending_match else return []
  @repair_alone(match_id, now)
}

// Moves a queued party to another build, with its waiting time and its place in line. A match is on
// one build, so a party that's in a pending one is requeued, and that match is repaired without it.
export fn Assembler.report_build(
  edit self,
  party: PartyId,
  build: Build,
  now: Millis,
) -> List<Instruction> fails Refusal {
  claim if fails { identical(self, old self) }
  claim succeeds == (old @queue.tickets).has(party)
  claim if succeeds { @is_told_after_reporting(party, result, old self) }
  claim @matches_fairly(old self, now) and @checks.last_match == old @checks.last_match
  claim counts_abandoned((old self).abandoned_searches(), @abandoned_searches())
  claim every _, ticket in old @queue.tickets { @honors_acceptances(ticket, old self, now) }

  // The party stays queued on the new build, and no invite from before the change can launch it.
  claim if succeeds and (old @queue.tickets).get(party) is some(ticket) {
    @queue.tickets.get(party) == Ticket { ..ticket, party: Party { ..ticket.party, build } }
      and if ticket.party.build == build {
        result.is_empty() and identical(self, old self)
      } else {
        @checks.invitations.get(party) is none
          or u64(@checks.invitations[party].id) > old @checks.last_invite
      }
  }

  // Nobody else changes build, or is dropped unless their time was up.
  claim every id, ticket in old @queue.tickets {
    if id != party
        and (@queue.tickets.has(id) or (old self).is_in_good_standing(ticket.party, now)) {
      @queue.tickets.get(id) == ticket
    }
  }

  claim if succeeds and (old @checks).match_of(party) is none {
    result.is_empty() and identical(@checks, old @checks)
  }

  claim @queue.keeps_order_of(old @queue)

  status = @status(party) else fail :unknown_party
  if @queue.tickets[party].party.build == build { return [] }
  @queue.set_build(party, build)

  match_id = status.pending_match else return []
  @checks.withdraw(party)
  requeue = Requeue { match_id, party, waiting_since: status.waiting_since }
  spec moved = @queue
  instructions = [Instruction.requeue(requeue)] + @repair_alone(match_id, now)
  proof order_is_kept_through(old @queue, moved, @queue)
  instructions
}

// Records that a player is ready, and launches their match if they were the last one.
export fn Assembler.accept(
  edit self,
  invite: InviteId,
  player: PlayerId,
  now: Millis,
) -> List<Instruction> fails Refusal {
  claim if fails { identical(self, old self) }
  claim succeeds == (old self).may_reply(invite, player, now)
  claim identical(@kept_waits, old @kept_waits)
  claim if succeeds and not result.is_empty() {
    result.size == 1
      and result[0] is :launch(launched)
      and launched.has_required_roles(@rules)
      and every seat in launched.seats {
        (old @queue.tickets).get(seat.party) is some(ticket)
          and ticket.party.has(seat.player)
          and ticket.party.build == launched.build
          and launched.keeps_whole(ticket.party)
      }
  }

  // Nobody is sent to a match that they didn't accept, or stays queued for another once they are.
  claim if succeeds and result.first() is some(:launch(launched)) {
    every seat in launched.seats {
      (seat.player == player or (old @checks).has_accepted(seat.party, seat.player))
        and not @queue.tickets.has(seat.party)
    }
  }

  // Everyone gets a role that they prefer, unless their party was flexible when it was picked.
  claim if succeeds and result.first() is some(:launch(launched)) {
    every seat in launched.seats {
      (old @queue.tickets).get(seat.party) is some(ticket)
        and (old self).flexibility_in(launched.match_id, seat.party) is some(is_flexible)
        and seat.suits(ticket.party, is_flexible)
    }
  }

  claim if succeeds and result.first() is some(:launch(launched)) {
    (old self).keeps_team_limit(launched)
  }

  // The last answer launches exactly the pending match, and any other is just recorded.
  claim every id, invitation in old @checks.invitations {
    if succeeds and invitation.id == invite {
      if (old self).awaits_nobody_but(player, invitation.match_id) {
        result.first() is some(:launch(launched))
          and launched.match_id == invitation.match_id
          and @has_launched(launched, old self)
      } else {
        result.is_empty() and @has_recorded(id, player, old self)
      }
    }
  }

  party = @replying_party(invite, player, now)
  match_id = @checks.invitations[party].match_id
  @checks.accept(party, player)

  picks = @members(match_id).map(ticket => {
    invitation = @checks.invitations[ticket.party.id]
    Pick {
      party: ticket.party,
      team: invitation.team,
      is_flexible: invitation.is_flexible,
      waited: invitation.waited,
    }
  })

  prove every id, ticket in @queue.tickets {
    every member in ticket.party.players {
      @checks.has_accepted(id, member.id)
        == (member.id == player or (old @checks).has_accepted(id, member.id))
    }
  }

  prove every pick in picks {
    @queue.tickets.get(pick.party.id)?.party == pick.party
      and (old @checks).match_of(pick.party.id) == match_id
  }

  prove picks.all(pick => @checks.is_ready(pick.party))
    == (old self).awaits_nobody_but(player, match_id)
  if not picks.all(pick => @checks.is_ready(pick.party)) { return [] }
  launch = line_up(@rules, match_id, picks)
  prove (old self).keeps_team_limit(launch) by {
    prove @tickets_in(match_id) == (old self).tickets_in(match_id)
    prove picks.map(pick => pick.party)
      == (old self).tickets_in(match_id).map(ticket => ticket.party)
    prove every pick in picks {
      (old self).settled_wait_in(match_id, pick.party.id) == pick.waited
    }
  }

  prove every seat in launch.seats { @checks.has_accepted(seat.party, seat.player) }
  prove every seat in launch.seats {
    seat.player == player or (old @checks).has_accepted(seat.party, seat.player)
  }

  @remove_all(picks)
  [:launch(launch)]
}

// Dismisses the player's party, and looks for a replacement. A player who has accepted can still
// decline, until the match launches.
export fn Assembler.decline(
  edit self,
  invite: InviteId,
  player: PlayerId,
  now: Millis,
) -> List<Instruction> fails Refusal {
  claim if fails { identical(self, old self) }
  claim succeeds == (old self).may_reply(invite, player, now)
  claim if succeeds { @is_told_by(result, old self) }
  claim @matches_fairly(old self, now)
  claim counts_abandoned((old self).abandoned_searches(), @abandoned_searches())

  claim every id, invitation in old @checks.invitations {
    if succeeds and invitation.id == invite { not @queue.tickets.has(id) }
  }

  // Someone else's decline never costs a party its place in the queue, or its waiting time.
  claim every id, ticket in old @queue.tickets {
    if not ticket.party.has(player) and (old self).is_in_good_standing(ticket.party, now) {
      @queue.tickets.get(id) == ticket
    }
  }

  // The player's party mates are owed their waiting time, and the player isn't.
  claim every _, ticket in old @queue.tickets {
    if succeeds and ticket.party.has(player) {
      not @kept_waits.waits.has(player) and every mate in ticket.party.players {
        mate.id == player or @kept_waits.holds(mate.id, ticket.since, now)
      }
    } else {
      @honors_acceptances(ticket, old self, now)
    }
  }

  party = @replying_party(invite, player, now)
  match_id = @checks.invitations[party].match_id
  dismissal = @dismiss(Dismiss { match_id, party, reason: :declined, at_fault: [player] }, now)

  // The player is an outsider by now, so the repair won't keep a wait for them.
  prove not @queue.has_player(player) and not @kept_waits.waits.has(player)
  spec dismissed = self
  instructions = [dismissal] + @repair_alone(match_id, now)
  prove every id, ticket in old @queue.tickets {
    if id != party { @honors_acceptances(ticket, old self, now) }
  } by {
    prove if id != party { dismissed.queue.tickets.get(id) == ticket }
    prove if id != party { @honors_acceptances(ticket, dismissed, now) }
  }

  prove every id, ticket in old @queue.tickets { ticket.party.has(player) == (id == party) }
  instructions
}

fn Assembler.replying_party(self, invite: InviteId, player: PlayerId, now: Millis) -> PartyId
    fails Refusal {
  claim succeeds == @may_reply(invite, player, now)
  claim if succeeds { @checks.invitations.get(result)?.id == invite }

  party = @checks.party_of(invite) else fail :invite_closed
  if @is_overdue(party, now) { fail :invite_closed }
  if not @queue.tickets[party].party.has(player) { fail :not_invited }
  party
}

// Ends the invites whose time is up, and then forms every match that's possible. Call it regularly,
// such as once a second.
export fn Assembler.tick(edit self, now: Millis) -> List<Instruction> {
  claim @is_told_by(result, old self)
  claim @matches_fairly(old self, now)
  claim counts_abandoned((old self).abandoned_searches(), @abandoned_searches())
  claim @spares_good_standing(old self, now)
  claim every _, ticket in old @queue.tickets { @honors_acceptances(ticket, old self, now) }
  claim every player: PlayerId {
    if (old @kept_waits).unexpired(player, now) is some(wait) {
      @kept_waits.waits.get(player) == wait
    }
  }

  @kept_waits.forget_expired(now)

  var instructions = List<Instruction>(), ledger = Ledger.new(@rules)
  for match_id in @overdue_matches(now) {
    invariant @matches_fairly(old self, now)
    invariant @checks.keeps_answers_of(old @checks) and @checks.dates_new_invites(old @checks, now)
    invariant every _, ticket in old @queue.tickets { @honors_acceptances(ticket, old self, now) }
    invariant @is_told_by(instructions, old self)
    invariant @queue.is_part_of(old @queue) and @spares_good_standing(old self, now)

    spec earlier = self
    instructions.append(@repair(match_id, now, edit ledger))
    proof a_match_left_alone_stays_fair(self, earlier, now)
  }

  for picks in find_matches(@rules, @waiting(), now, edit ledger) {
    invariant @matches_fairly(old self, now)
    invariant @is_told_by(instructions, old self)

    spec earlier = self
    match_id = @checks.new_match()
    instructions.append(@invite(match_id, picks, now))
    proof a_match_left_alone_stays_fair(self, earlier, now)
  }

  spec invited = self
  @abandoned += ledger.abandoned
  proof a_match_left_alone_stays_fair(self, invited, now)
  instructions
}

// Returns none if the party is neither waiting nor in a pending match.
export fn Assembler.status(self, party: PartyId) -> Status? {
  claim match @standing(party) {
    :waiting(held) => result == Status { waiting_since: held.since, pending_match: none }
    :invited(held, match_id, _) => result
      == Status { waiting_since: held.since, pending_match: match_id }
    :absent | :misled => result is none
  }

  ticket = try @queue.tickets.get(party)
  Status { waiting_since: ticket.since, pending_match: @checks.match_of(party) }
}

// Counts the searches that have given up. While it's 0, no match has been missed.
export fn Assembler.abandoned_searches(self) -> u64 { @abandoned }

// Makes a call's only repair, which has a ledger to itself.
fn Assembler.repair_alone(edit self, match_id: MatchId, now: Millis) -> List<Instruction> {
  claim counts_abandoned(old @abandoned, @abandoned)
  claim @settles_only(match_id, old self, now)
  claim @is_told_by(result, old self)
  claim @spares_good_standing(old self, now) and @queue.is_part_of(old @queue)
  claim @queue.keeps_order_of(old @queue) and @checks.last_match == old @checks.last_match
  claim @ignores_outsiders(old self)
  claim every _, ticket in old @queue.tickets { @honors_acceptances(ticket, old self, now) }

  var ledger = Ledger.new(@rules)
  instructions = @repair(match_id, now, edit ledger)
  @abandoned += ledger.abandoned
  instructions
}

// Overdue parties go first, so that no replacement is invited to a match that's about to break
// again.
fn Assembler.repair(
  edit self,
  match_id: MatchId,
  now: Millis,
  edit ledger: Ledger,
) -> List<Instruction> {
  claim counts_abandoned(old ledger.abandoned, ledger.abandoned)
  claim @settles_only(match_id, old self, now)
  claim @is_told_by(result, old self)
  claim @spares_good_standing(old self, now) and @queue.is_part_of(old @queue)
  claim @queue.keeps_order_of(old @queue) and @checks.last_match == old @checks.last_match
  claim @ignores_outsiders(old self) and @checks.dates_new_invites(old @checks, now)
  claim every _, ticket in old @queue.tickets { @honors_acceptances(ticket, old self, now) }

  var instructions = List<Instruction>()
  members = @members(match_id)
  for at, ticket in members {
    invariant @is_told_by(instructions, old self)
    invariant every member in members[at..] { @checks.match_of(member.party.id) == match_id }
    invariant @queue.is_part_of(old @queue) and @spares_good_standing(old self, now)
    invariant every _, queued in old @queue.tickets { @honors_acceptances(queued, old self, now) }
    invariant @ignores_outsiders(old self) and @queue.keeps_order_of(old @queue)
    invariant every other: MatchId { other == match_id or @leaves_alone(other, old self) }
    invariant every id, _ in @queue.tickets {
      @checks.invitations.get(id) == (old @checks).invitations.get(id)
    }

    party = ticket.party.id
    if not @is_overdue(party, now) { continue }
    at_fault = ticket.party.player_ids().filter(player => not @checks.has_accepted(party, player))
    spec earlier = @queue
    instructions.push(@dismiss(Dismiss { match_id, party, reason: :timed_out, at_fault }, now))
    proof order_is_kept_through(old @queue, earlier, @queue)
  }

  instructions + @refill(match_id, now, edit ledger)
}

// Fills a match that has lost a party. If the queue can't do that now, the rest are requeued, since
// holding them would keep them from other matches.
fn Assembler.refill(
  edit self,
  match_id: MatchId,
  now: Millis,
  edit ledger: Ledger,
) -> List<Instruction> {
  claim counts_abandoned(old ledger.abandoned, ledger.abandoned)
  claim @settles_only(match_id, old self, now)
  claim @is_told_by(result, old self)
  claim identical(@queue, old @queue) and @spares_good_standing(old self, now)
  claim @checks.dates_new_invites(old @checks, now)

  held = @members(match_id)
  if held.is_empty() { return [] }
  picks =
    find_replacements(@rules, held, @waiting(), now, edit ledger) else return @requeue(match_id)

  @invite(match_id, picks, now)
}

// Invites those of `picks` that aren't in the match yet.
fn Assembler.invite(edit self, match_id: MatchId, picks: [Pick], now: Millis) -> List<Instruction> {
  require picks.all(pick => @queue.tickets.has(pick.party.id))
  proved require u64(match_id) <= @checks.last_match
  proved require is_fair(picks, @rules, @queue.tickets.values(), now)
  proved require every id, ticket in @queue.tickets {
    if @checks.match_of(id) == match_id { is_picked(picks, ticket) }
  }

  claim @settles_only(match_id, old self, now)
  claim @is_told_by(result, old self)
  claim identical(@queue, old @queue) and @spares_good_standing(old self, now)
  claim @checks.dates_new_invites(old @checks, now)

  var instructions = List<Instruction>()
  for at, pick in picks {
    invariant every other: MatchId { other == match_id or @leaves_alone(other, old self) }
    invariant every done in picks[..at] { @checks.match_of(done.party.id) == match_id }
    invariant every id, ticket in @queue.tickets {
      if @checks.match_of(id) == match_id { is_picked(picks, ticket) }
    }

    invariant every id, ticket in @queue.tickets {
      if is_picked(picks[..at], ticket) {
        @flexibility_in(match_id, id) == @rules.may_put_off_role(ticket.since, now)
          and @settled_wait_in(match_id, id) is some(waited)
          and waited == max(now - ticket.since, 0)
      }
    }

    invariant @is_told_by(instructions, old self)
    invariant identical(@queue, old @queue) and @spares_good_standing(old self, now)

    if @checks.match_of(pick.party.id) == match_id {
      @checks.reseat(pick)
    } else {
      instructions.push(:invite(@checks.invite(match_id, pick, now)))
    }
  }

  instructions
}

// Gives up on a match.
fn Assembler.requeue(edit self, match_id: MatchId) -> List<Instruction> {
  claim @is_told_by(result, old self)
  claim identical(@queue, old @queue)
  claim every party: PartyId {
    @checks.invitations.get(party)
      == if (old @checks).match_of(party) == match_id {
        none
      } else {
        (old @checks).invitations.get(party)
      }
  }

  var instructions = List<Instruction>()
  members = @members(match_id)
  for at, ticket in members {
    invariant @is_told_by(instructions, old self)
    invariant every member in members[at..] { @checks.match_of(member.party.id) == match_id }
    invariant every id: PartyId {
      @checks.invitations.get(id)
        == if members[..at].any(done => done.party.id == id) {
          none
        } else {
          (old @checks).invitations.get(id)
        }
    }

    party = ticket.party.id
    @checks.withdraw(party)
    instructions.push(:requeue(Requeue { match_id, party, waiting_since: ticket.since }))
  }

  instructions
}

fn Assembler.dismiss(edit self, dismissal: Dismiss, now: Millis) -> Instruction {
  claim @lacks_only(dismissal.party, old self) and @queue.keeps_order_of(old @queue)
  claim result == :dismiss(dismissal)
  claim (old @queue.tickets).get(dismissal.party) is some(lost) and every player: PlayerId {
    if lost.party.has(player) and not dismissal.at_fault.has(player) {
      @kept_waits.holds(player, lost.since, now)
    } else {
      @kept_waits.waits.get(player) == (old @kept_waits).waits.get(player)
    }
  }

  ticket = @queue.tickets[dismissal.party]
  @remove(dismissal.party)
  for at, player in ticket.party.players {
    invariant every id: PlayerId {
      if ticket.party.players[..at].any(done => done.id == id) and not dismissal.at_fault.has(id) {
        @kept_waits.holds(id, ticket.since, now)
      } else {
        @kept_waits.waits.get(id) == (old @kept_waits).waits.get(id)
      }
    }

    if not dismissal.at_fault.has(player.id) { @kept_waits.keep(player.id, ticket.since, now) }
  }

  :dismiss(dismissal)
}

spec fn Assembler.lacks_only(self, party: PartyId, earlier: Assembler) -> Bool {
  @rules == earlier.rules and not @queue.tickets.has(party) and every other: PartyId {
    if other != party {
      @queue.tickets.get(other) == earlier.queue.tickets.get(other)
        and @checks.invitations.get(other) == earlier.checks.invitations.get(other)
    }
  }
}

fn Assembler.remove(edit self, party: PartyId) {
  claim @lacks_only(party, old self) and @queue.keeps_order_of(old @queue)

  @checks.withdraw(party)
  @queue.remove(party)
}

fn Assembler.remove_all(edit self, picks: [Pick]) {
  claim @queue.is_part_of(old @queue)
  claim every pick in picks { not @queue.tickets.has(pick.party.id) }
  claim every id, _ in old @queue.tickets {
    if not picks.any(pick => pick.party.id == id) {
      @queue.tickets.has(id) and @checks.invitations.get(id) == (old @checks).invitations.get(id)
    }
  }

  for pick in picks { @remove(pick.party.id) }
}

// A party that has accepted never runs out of time, however long its replacements take.
fn Assembler.is_overdue(self, party: PartyId, now: Millis) -> Bool {
  elapsed(@checks.invitations[party].sent_at, now) >= @rules.ready_timeout_ms
    and not @checks.is_ready(@queue.tickets[party].party)
}

// These may need the same replacement, so they're in order of the longest wait that each has left.
fn Assembler.overdue_matches(self, now: Millis) -> Set<MatchId> {
  var broken = Set<MatchId>(), staying = List<(Millis, MatchId)>()
  for party, ticket in @queue.tickets {
    match_id = @checks.match_of(party) else continue
    if @is_overdue(party, now) {
      broken.add(match_id)
    } else {
      staying.push((elapsed(ticket.since, now), match_id))
    }
  }

  staying.sort_with((a, b) => a.0 > b.0)
  in_order = staying.map(((_, match_id)) => match_id).filter(match_id => broken.has(match_id))
  Set.of(in_order + broken.keys())
}

fn Assembler.waiting(self) -> List<Ticket> {
  @queue.tickets.values().filter(ticket => @checks.match_of(ticket.party.id) is none)
}

fn Assembler.members(self, match_id: MatchId) -> List<Ticket> {
  claim result == @tickets_in(match_id)
  claim every ticket in result {
    @queue.tickets.get(ticket.party.id) == ticket and @checks.match_of(ticket.party.id) == match_id
  }

  claim every id, ticket in @queue.tickets {
    if @checks.match_of(id) == match_id { result.has(ticket) }
  }

  claim every at, ticket in result {
    every earlier in 0..at { result[earlier].party.id != ticket.party.id }
  }

  @queue.tickets.values().filter(ticket => @checks.match_of(ticket.party.id) == match_id)
}
