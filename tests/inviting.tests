import random
import /core/party { PartyId, PlayerId, RoleSet }
import /core/ready_checks { MatchId }
import /core/rules { Rules }
import /core/samples { party_of, rules_for, tank }
import ./helpers { invites_in, lobby_of, told }

test "a tick invites each party of a match, with all of its players" {
  var lobby = lobby_of(rules_for(2, [2]), [[0, 0], [0], [0], [0]])
  instructions = lobby.tick(10)
  expect told(instructions) == "invite 1 to 1, invite 2 to 1, invite 3 to 1"
  expect instructions[0] is :invite(invite) and invite.players == [PlayerId(100), PlayerId(101)]
  expect lobby.status(PartyId(3)) is some(invited) and invited.pending_match == MatchId(1)
  expect lobby.status(PartyId(4)) is some(waiting) and waiting.pending_match is none
}

test "an invited party isn't offered a second match" {
  var lobby = lobby_of(rules_for(2, [1]), [[0], [0], [0]])
  _ = lobby.tick(10)
  expect lobby.tick(11) == []
  expect lobby.join(party_of(1, 1000, [0]), 12) fails :party_already_queued
  lobby.join(party_of(4, 1000, [0]), 12)
  expect told(lobby.tick(13)) == "invite 3 to 2, invite 4 to 2"
}

test "when a party leaves its match, the rest wait on from when they joined" {
  var lobby = lobby_of(rules_for(3, [1]), [[0], [0], [0]])
  _ = lobby.tick(10)
  expect told(lobby.leave(PartyId(2), 20)) == "requeue 1 since 1, requeue 3 since 3"
}

test "a search that reaches its limit is counted, and easier matches still form" {
  rules = Rules { ..rules_for(2, [2]), search_limit: 1 }
  var lobby = lobby_of(rules, [[0, 0], [0], [0], [0], [0]])
  expect told(lobby.tick(10)) == "invite 2 to 1, invite 3 to 1, invite 4 to 1, invite 5 to 1"
  expect lobby.abandoned_searches() == 1
}

test "a large party with one choosy player is invited at once" {
  party: List<RoleSet> = List.filled(15, 0) + [tank]
  var lobby = lobby_of(rules_for(1, List.filled(32, 1)), [party] + List.filled(16, [0]))
  expect invites_in(lobby.tick(100)).size == 17
}

test "two full squads of eleven are matched, each with one player who has to keep goal" {
  squad: List<RoleSet> = List.filled(10, 0) + [1]
  var lobby = lobby_of(rules_for(2, List.filled(11, 1)), [squad, squad])
  expect told(lobby.tick(10)) == "invite 1 to 1, invite 2 to 1"
}

// There's nothing to search for here, so even a very low limit is no excuse.
test "a full squad for each team is a match, whatever the mode" (seed: u64) {
  var rng = random.new(seed)
  teams = 1 + rng.below(4)
  seats = List.filled_by(1 + rng.below(16), _ => u8(1 + rng.below(2)))
  squads = List.filled_by(teams, _ => {
    var squad = List<RoleSet>()
    for role, count in seats {
      for _ in 0..count {
        squad.push(if rng.below(4) == 0 { u64(1) << role } else { 0 })
      }
    }

    rng.shuffle(edit squad)
    squad
  })

  var lobby = lobby_of(Rules { ..rules_for(u8(teams), seats), search_limit: 10 }, squads)
  expect invites_in(lobby.tick(10)).size == teams
  expect lobby.abandoned_searches() == 0
}
