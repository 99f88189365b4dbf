// Who has been invited to which match, and who has accepted. A pending match is just the
// invitations that share its id. A party has at most one, so it can't be in two matches.

import ./party { Party, PartyId, PlayerId }
import ./pick { Pick }
import ./rules { Millis }

pub type MatchId = distinct u64

// Never used twice, so a reply that was delayed can't be taken as the answer to a later invite.
pub type InviteId = distinct u64

// Asks each of a party's players whether they're ready.
pub data Invite { id: InviteId, match_id: MatchId, party: PartyId, players: List<PlayerId> }

// A party's place in a pending match.
pub data Invitation {
  id: InviteId,
  match_id: MatchId,
  sent_at: Millis,
  accepted: List<PlayerId>,
  // These three are from the party's latest Pick. Teams aren't final until the launch.
  team: Int,
  is_flexible: Bool,
  waited: Millis,
}

pub type ReadyChecks {
  pub readonly invitations: Map<PartyId, Invitation>,
  pub readonly last_match: u64 = 0,
  pub readonly last_invite: u64 = 0,
}
  claim every _, invitation in @invitations {
    u64(invitation.id) <= @last_invite and u64(invitation.match_id) <= @last_match
  }
  claim every a, first in @invitations {
    every b, second in @invitations { a == b or first.id != second.id }
  }
  // An invitation is never overwritten by one to another match.
  claim every method {
    every party, earlier in old @invitations {
      if @invitations.get(party) is some(later) { later.match_id == earlier.match_id }
    }
  }

// Each invitation is either new and unanswered, or has the deadline and the answers that it had.
pub spec fn ReadyChecks.keeps_answers_of(self, earlier: ReadyChecks) -> Bool {
  every party, later in @invitations {
    if u64(later.id) > earlier.last_invite {
      later.accepted.is_empty()
    } else {
      earlier.invitations.get(party) is some(sent)
        and (sent.id, sent.match_id, sent.sent_at) == (later.id, later.match_id, later.sent_at)
        and sent.accepted == later.accepted
    }
  }
}

pub spec fn ReadyChecks.dates_new_invites(self, earlier: ReadyChecks, now: Millis) -> Bool {
  every _, later in @invitations { u64(later.id) <= earlier.last_invite or later.sent_at == now }
}

// The invitations differ from the earlier ones only in that this player has now accepted.
pub spec fn ReadyChecks.adds_answer(
  self,
  party: PartyId,
  player: PlayerId,
  earlier: ReadyChecks,
) -> Bool {
  earlier.invitations.get(party) is some(sent)
    and @invitations.get(party) is some(answered)
    and answered == Invitation { ..sent, accepted: answered.accepted }
    and every id: PlayerId {
      answered.accepted.has(id) == (id == player or sent.accepted.has(id))
    }
    and every other: PartyId {
      other == party or @invitations.get(other) == earlier.invitations.get(other)
    }
}

pub fn ReadyChecks.new() -> ReadyChecks { ReadyChecks { invitations: Map() } }

pub fn ReadyChecks.match_of(self, party: PartyId) -> MatchId? { @invitations.get(party)?.match_id }

pub fn ReadyChecks.party_of(self, invite: InviteId) -> PartyId? {
  for party, invitation in @invitations {
    if invitation.id == invite { return party }
  }

  none
}

pub fn ReadyChecks.has_accepted(self, party: PartyId, player: PlayerId) -> Bool {
  @invitations.get(party) is some(invitation) and invitation.accepted.has(player)
}

pub fn ReadyChecks.is_ready(self, party: Party) -> Bool {
  party.players.all(player => @has_accepted(party.id, player.id))
}

pub fn ReadyChecks.new_match(edit self) -> MatchId {
  claim every _, invitation in @invitations { invitation.match_id != result }

  @last_match += 1
  MatchId(@last_match)
}

pub fn ReadyChecks.invite(edit self, match_id: MatchId, pick: Pick, now: Millis) -> Invite {
  require not @invitations.has(pick.party.id)
  proved require u64(match_id) <= @last_match

  @last_invite += 1
  id = InviteId(@last_invite)
  @invitations[pick.party.id] = Invitation {
    id,
    match_id,
    sent_at: now,
    accepted: [],
    team: pick.team,
    is_flexible: pick.is_flexible,
    waited: pick.waited,
  }

  Invite { id, match_id, party: pick.party.id, players: pick.party.player_ids() }
}

// Moves a party within its match. Its invite, and any replies to it, still stand.
pub fn ReadyChecks.reseat(edit self, pick: Pick) {
  edit invitation = @invitations[pick.party.id]
  invitation.team = pick.team
  invitation.is_flexible = pick.is_flexible
  invitation.waited = pick.waited
}

pub fn ReadyChecks.accept(edit self, party: PartyId, player: PlayerId) {
  claim @adds_answer(party, player, old self)

  @invitations[party].accepted.push_unique(player)
}

pub fn ReadyChecks.withdraw(edit self, party: PartyId) {
  claim not @invitations.has(party)
  claim every other: PartyId {
    other == party or @invitations.get(other) == (old @invitations).get(other)
  }

  @invitations.retain((id, _) => id != party)
}
