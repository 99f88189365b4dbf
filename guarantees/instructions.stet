// What it means for a call's instructions to tell the lobby the truth.

part of assembler

// What a lobby knows of a party, just from its own calls and the instructions that they returned.
spec type Standing =
  | absent
  | waiting(Ticket)
  | invited(Ticket, MatchId, InviteId)
  // It was told something that made no sense, such as to open a second ready check.
  | misled

spec fn Assembler.standing(self, party: PartyId) -> Standing {
  ticket = @queue.tickets.get(party) else return :absent
  invitation = @checks.invitations.get(party) else return :waiting(ticket)
  :invited(ticket, invitation.match_id, invitation.id)
}

// Only `accept` may launch, and it has claims of its own, so a launch here misleads everyone.
spec fn after_one(standing: Standing, party: PartyId, instruction: Instruction) -> Standing {
  match instruction {
    :invite(invite) => {
      if invite.party != party { return standing }
      :waiting(ticket) = standing else return :misled
      is_whole = invite.players == ticket.party.players.map(player => player.id)
      if is_whole { :invited(ticket, invite.match_id, invite.id) } else { :misled }
    }
    :requeue(requeue) => {
      if requeue.party != party { return standing }
      :invited(ticket, match_id, _) = standing else return :misled
      is_right = requeue.match_id == match_id and requeue.waiting_since == ticket.since
      if is_right { :waiting(ticket) } else { :misled }
    }
    :dismiss(dismissal) => {
      if dismissal.party != party { return standing }
      :invited(_, match_id, _) = standing else return :misled
      if dismissal.match_id == match_id { :absent } else { :misled }
    }
    :launch(_) => :misled
  }
}

spec fn after_all(standing: Standing, party: PartyId, instructions: [Instruction]) -> Standing {
  last = instructions.last() else return standing
  after_one(after_all(standing, party, instructions[..instructions.size - 1]), party, last)
}

// The invites' ids all lie in `low + 1..=high`, and each is greater than those before it.
spec fn numbers_invites(instructions: [Instruction], low: Int, high: Int) -> Bool {
  low <= high and every at, instruction in instructions {
    if instruction is :invite(invite) {
      low < u64(invite.id) <= high and every earlier in 0..at {
        if instructions[earlier] is :invite(other) { u64(other.id) < u64(invite.id) }
      }
    }
  }
}

// A lobby that knew how each party stood in `earlier`, and carries these out in order, knows how
// each stands now.
spec fn Assembler.is_told_by(self, instructions: [Instruction], earlier: Assembler) -> Bool {
  numbers_invites(instructions, earlier.checks.last_invite, @checks.last_invite)
    and every party: PartyId {
      after_all(earlier.standing(party), party, instructions) == @standing(party)
    }
}

// The same, for a lobby that has just taken `leaver` out itself.
spec fn Assembler.is_told_after_leaving(
  self,
  leaver: PartyId,
  instructions: [Instruction],
  earlier: Assembler,
) -> Bool {
  numbers_invites(instructions, earlier.checks.last_invite, @checks.last_invite)
    and every party: PartyId {
      at_first: Standing = if party == leaver { :absent } else { earlier.standing(party) }
      after_all(at_first, party, instructions) == @standing(party)
    }
}

// The same, for a lobby that has just moved `mover` to its new build itself.
spec fn Assembler.is_told_after_reporting(
  self,
  mover: PartyId,
  instructions: [Instruction],
  earlier: Assembler,
) -> Bool {
  numbers_invites(instructions, earlier.checks.last_invite, @checks.last_invite)
    and @queue.tickets.get(mover) is some(moved)
    and every party: PartyId {
      known = earlier.standing(party)
      at_first = if party == mover { with_ticket(known, moved) } else { known }
      after_all(at_first, party, instructions) == @standing(party)
    }
}

spec fn with_ticket(standing: Standing, ticket: Ticket) -> Standing {
  match standing {
    :waiting(_) => :waiting(ticket)
    :invited(_, match_id, invite) => :invited(ticket, match_id, invite)
    :absent | :misled => :misled
  }
}

proof fn follows_in_parts(
  standing: Standing,
  party: PartyId,
  first: [Instruction],
  then: [Instruction],
) {
  about after_all(standing, party, first + then)
  claim after_all(standing, party, first + then)
    == after_all(after_all(standing, party, first), party, then)
}
