// What it means for a player to keep their waiting time.

part of assembler

// A party is in good standing if it's only waiting, or has accepted, or still has time to.
spec fn Assembler.is_in_good_standing(self, party: Party, now: Millis) -> Bool {
  invitation = @checks.invitations.get(party.id) else return true
  now < invitation.sent_at + @rules.ready_timeout_ms
    or every player in party.players { invitation.accepted.has(player.id) }
}

// Each party that was in good standing still is, and still has its ticket.
spec fn Assembler.spares_good_standing(self, earlier: Assembler, now: Millis) -> Bool {
  every id, ticket in earlier.queue.tickets {
    if earlier.is_in_good_standing(ticket.party, now) {
      @queue.tickets.get(id) == ticket and @is_in_good_standing(ticket.party, now)
    }
  }
}

// The party is still queued, or else just those of its players who had accepted are owed its wait.
spec fn Assembler.honors_acceptances(
  self,
  ticket: Ticket,
  earlier: Assembler,
  now: Millis,
) -> Bool {
  @queue.tickets.has(ticket.party.id) or every player in ticket.party.players {
    if earlier.checks.has_accepted(ticket.party.id, player.id) {
      @kept_waits.holds(player.id, ticket.since, now)
    } else {
      not @kept_waits.waits.has(player.id)
    }
  }
}

// Nobody who wasn't queued has gained or lost a kept wait.
spec fn Assembler.ignores_outsiders(self, earlier: Assembler) -> Bool {
  every player: PlayerId {
    earlier.queue.has_player(player)
      or @kept_waits.waits.get(player) == earlier.kept_waits.waits.get(player)
  }
}
