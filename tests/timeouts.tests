import /assembler { Assembler, Status }
import /core/party { PartyId, PlayerId }
import /core/samples { default_rules_for, party_of, rules_for }
import ./helpers { accept_all, invites_in, lobby_of, rated_lobby, told }

test "a party that doesn't answer in time is replaced, and only its silent players are blamed" {
  var lobby = lobby_of(rules_for(2, [2]), [[0, 0], [0, 0], [0, 0]])
  invites = invites_in(lobby.tick(10))
  _ = accept_all(edit lobby, invites[..1])
  _ = lobby.accept(invites[1].id, PlayerId(200), 15_009)
  expect lobby.tick(15_009) == []
  expect lobby.accept(invites[1].id, PlayerId(201), 15_010) fails :invite_closed

  repair = lobby.tick(15_010)
  expect told(repair) == "dismiss 2 for [201], invite 3 to 1"
  expect repair[0] is :dismiss(dismissal) and dismissal.reason == :timed_out

  // The replacement gets a whole timeout of its own.
  expect lobby.tick(30_009) == []
  expect told(accept_all(edit lobby, invites_in(repair), 30_009)) == "launch [100, 101, 300, 301]"
}

test "a replacement doesn't give the others more time" {
  var lobby = lobby_of(rules_for(2, [1]), [[0], [0], [0]])
  invites = invites_in(lobby.tick(10))
  _ = lobby.decline(invites[1].id, PlayerId(200), 15_000)
  expect told(lobby.tick(15_010)) == "dismiss 1 for [100], requeue 3 since 3"
}

test "nobody is invited to join a party whose time is already up" {
  var lobby = lobby_of(rules_for(2, [1]), [[0], [0], [0]])
  invites = invites_in(lobby.tick(10))
  _ = accept_all(edit lobby, invites[..1])
  expect told(lobby.decline(invites[0].id, PlayerId(100), 15_010))
    == "dismiss 1 for [100], dismiss 2 for [200]"
}

test "what's left of two broken matches makes one" {
  var lobby = lobby_of(rules_for(2, [1]), [[0], [0], [0], [0]])
  invites = invites_in(lobby.tick(10))
  _ = accept_all(edit lobby, [invites[0], invites[2]])
  expect told(lobby.tick(15_010))
    == "dismiss 2 for [200], requeue 1 since 1, dismiss 4 for [400], invite 1 to 2"
}

test "of two matches that break in one tick, the longer wait gets the only replacement" {
  var lobby = Assembler.new(rules_for(2, [1]))
  for (id, rating) in [(1, 1000), (2, 1160), (3, 1160), (4, 1000)] {
    lobby.join(party_of(id, rating, [0]), u64(id))
  }

  invites = invites_in(lobby.tick(10))
  expect invites.map(invite => u64(invite.party)) == [1, 4, 2, 3]
  _ = accept_all(edit lobby, invites[1..3])

  lobby.join(party_of(5, 1080, [0]), 15_000)
  expect told(lobby.tick(15_010))
    == "dismiss 3 for [300], invite 5 to 2, dismiss 1 for [100], requeue 4 since 4"
}

test "a clock that steps back ends no invite" {
  var lobby = lobby_of(rules_for(2, [1]), [[0], [0]])
  invites = invites_in(lobby.tick(u64.max_value()))
  expect lobby.tick(0) == []
  expect told(accept_all(edit lobby, invites, 0)) == "launch [100, 200]"
}

test "a repair goes ahead of a new match" {
  var lobby = rated_lobby(default_rules_for(2, [1]), [[1500], [1500]])
  _ = accept_all(edit lobby, invites_in(lobby.tick(0))[..1], 0)
  for id in [3, 4] { lobby.join(party_of(id, 1500, [0]), 1_000) }
  expect told(lobby.tick(15_000)) == "dismiss 2 for [200], invite 3 to 1"
  expect lobby.status(PartyId(4)) == Status { waiting_since: 1_000, pending_match: none }
}
