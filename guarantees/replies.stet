// Which replies are taken, and what an acceptance does.

part of assembler

// The invite is open, and was sent to this player's party.
spec fn Assembler.may_reply(self, invite: InviteId, player: PlayerId, now: Millis) -> Bool {
  any id, ticket in @queue.tickets {
    @checks.invitations.get(id)?.id == invite
      and ticket.party.has(player)
      and @is_in_good_standing(ticket.party, now)
  }
}

spec fn Assembler.awaits_nobody_but(self, last: PlayerId, match_id: MatchId) -> Bool {
  every id, ticket in @queue.tickets {
    if @checks.match_of(id) == match_id {
      every player in ticket.party.players {
        player.id == last or @checks.has_accepted(id, player.id)
      }
    }
  }
}

// The launch has just the parties of its pending match. They're gone, and no other was touched.
spec fn Assembler.has_launched(self, launch: Launch, earlier: Assembler) -> Bool {
  every seat in launch.seats { earlier.checks.match_of(seat.party) == launch.match_id }
    and @queue.is_part_of(earlier.queue)
    and every id, ticket in earlier.queue.tickets {
      if earlier.checks.match_of(id) == launch.match_id {
        launch.keeps_whole(ticket.party) and not @queue.tickets.has(id)
      } else {
        @queue.tickets.has(id) and @checks.invitations.get(id) == earlier.checks.invitations.get(id)
      }
    }
}

// This player's acceptance is on record, and nothing else about any party has changed.
spec fn Assembler.has_recorded(self, party: PartyId, player: PlayerId, earlier: Assembler) -> Bool {
  identical(@queue, earlier.queue) and @checks.adds_answer(party, player, earlier.checks)
}
