// What it means for a pending match to be fair.

part of assembler

spec fn Assembler.is_fair(self, match_id: MatchId, now: Millis) -> Bool {
  opaque
  @keeps_gap(match_id, now) and @respects_roles(match_id, now) and @records_waits(match_id, now)
}

// Unless the match is over, it's within the gap that one of its own parties has earned.
spec fn Assembler.keeps_gap(self, match_id: MatchId, now: Millis) -> Bool {
  (every id, _ in @queue.tickets { @checks.match_of(id) != match_id })
    or any id, ticket in @queue.tickets {
      @checks.match_of(id) == match_id
        and @is_within(match_id, @rules.earned_gap(ticket.since, now))
    }
}

spec fn Assembler.is_within(self, match_id: MatchId, gap: Int) -> Bool {
  every a, first in @queue.tickets {
    every b, second in @queue.tickets {
      if @checks.match_of(a) == match_id and @checks.match_of(b) == match_id {
        first.party.mean_rating() - second.party.mean_rating() <= gap
      }
    }
  }
}

// Only a party that has waited long enough is marked as one that may be put off role.
spec fn Assembler.respects_roles(self, match_id: MatchId, now: Millis) -> Bool {
  every id, ticket in @queue.tickets {
    if @flexibility_in(match_id, id) == true { @rules.may_put_off_role(ticket.since, now) }
  }
}

// Returns whether the party may be put off role in this match, or none if it isn't in it.
spec fn Assembler.flexibility_in(self, match_id: MatchId, party: PartyId) -> Bool? {
  invitation = try @checks.invitations.get(party)
  if invitation.match_id == match_id { invitation.is_flexible } else { none }
}

// The launch takes its team limit from these waits, so they have to be the true ones.
spec fn Assembler.records_waits(self, match_id: MatchId, now: Millis) -> Bool {
  every id, ticket in @queue.tickets {
    if @settled_wait_in(match_id, id) is some(waited) { waited == max(now - ticket.since, 0) }
  }
}

// Returns the wait that's on record for the party in this match, or none if it isn't in it.
spec fn Assembler.settled_wait_in(self, match_id: MatchId, party: PartyId) -> Millis? {
  invitation = try @checks.invitations.get(party)
  if invitation.match_id == match_id { invitation.waited } else { none }
}

// The launch of this pending match is within the team limit that one of its parties had earned.
spec fn Assembler.keeps_team_limit(self, launch: Launch) -> Bool {
  opaque
  limit = @rules.team_limit else return true
  parties = @tickets_in(launch.match_id).map(ticket => ticket.party)
  any id, _ in @queue.tickets {
    @settled_wait_in(launch.match_id, id) is some(waited)
      and launch.keeps_lead(@rules.earned_lead(limit, waited), @rules, parties)
  }
}

spec fn Assembler.tickets_in(self, match_id: MatchId) -> [Ticket] {
  @queue.tickets.values().filter(ticket => @checks.match_of(ticket.party.id) == match_id)
}

spec fn Assembler.leaves_alone(self, match_id: MatchId, earlier: Assembler) -> Bool {
  every party: PartyId {
    @flexibility_in(match_id, party) == earlier.flexibility_in(match_id, party)
      and @settled_wait_in(match_id, party) == earlier.settled_wait_in(match_id, party)
  }
}

// Each match that has been formed, or has gained or lost a party, is fair as of `now`.
spec fn Assembler.matches_fairly(self, earlier: Assembler, now: Millis) -> Bool {
  every match_id: MatchId { @leaves_alone(match_id, earlier) or @is_fair(match_id, now) }
}

// This match is fair as of `now`, and no other has changed.
spec fn Assembler.settles_only(self, match_id: MatchId, earlier: Assembler, now: Millis) -> Bool {
  @is_fair(match_id, now)
    and every other: MatchId { other == match_id or @leaves_alone(other, earlier) }
}

proof fn a_match_left_alone_stays_fair(later: Assembler, earlier: Assembler, now: Millis) {
  require later.rules == earlier.rules and later.queue.keeps_tickets_of(earlier.queue)
  claim every match_id: MatchId {
    if later.leaves_alone(match_id, earlier) and earlier.is_fair(match_id, now) {
      later.is_fair(match_id, now)
    }
  } by {
    prove every id, ticket in later.queue.tickets {
      if later.checks.match_of(id) == match_id {
        earlier.checks.match_of(id) == match_id and earlier.queue.tickets.get(id) == ticket
      }
    }

    prove every id, ticket in earlier.queue.tickets {
      if earlier.checks.match_of(id) == match_id {
        later.checks.match_of(id) == match_id and later.queue.tickets.get(id) == ticket
      }
    }

    prove every gap: Int {
      if earlier.is_within(match_id, gap) { later.is_within(match_id, gap) }
    }

    prove later.keeps_gap(match_id, now)
  }
}
