import /assembler { Assembler, Status }
import /core/party { PartyId, PlayerId }
import /core/rules { Rules }
import /core/samples { default_rules_for, healer, party_of, rules_for, tank }
import ./helpers { accept_all, invites_in, launch_in, lobby_of, rated_lobby, told }

test "only the replacement has to accept after a decline" {
  var lobby = lobby_of(rules_for(2, [1]), [[0], [0], [0]])
  invites = invites_in(lobby.tick(10))
  _ = accept_all(edit lobby, invites[..1])
  repair = lobby.decline(invites[1].id, PlayerId(200), 20)
  expect told(repair) == "dismiss 2 for [200], invite 3 to 1"
  expect told(accept_all(edit lobby, invites_in(repair))) == "launch [100, 300]"
}

test "with no replacement, those who accepted go back ahead of later arrivals" {
  var lobby = lobby_of(rules_for(1, [1, 1]), [[tank], [healer], [tank]])
  invites = invites_in(lobby.tick(10))
  _ = accept_all(edit lobby, invites[..1])
  expect told(lobby.decline(invites[1].id, PlayerId(200), 20))
    == "dismiss 2 for [200], requeue 1 since 1"

  expect lobby.status(PartyId(2)) is none
  lobby.join(party_of(4, 1000, [healer]), 30)
  expect told(lobby.tick(30)) == "invite 1 to 2, invite 4 to 2"
}

test "two solos can replace a duo" {
  var lobby = lobby_of(rules_for(2, [2]), [[0, 0], [0, 0], [0], [0]])
  invites = invites_in(lobby.tick(10))
  expect told(lobby.decline(invites[0].id, PlayerId(101), 20))
    == "dismiss 1 for [101], invite 3 to 1, invite 4 to 1"
}

test "the others change roles to make room for a replacement" {
  var lobby = lobby_of(rules_for(1, [1, 1]), [[tank | healer], [healer], [tank]])
  invites = invites_in(lobby.tick(10))
  repair = lobby.leave(PartyId(2), 20)
  launch = launch_in(accept_all(edit lobby, invites[..1] + invites_in(repair)))
  expect launch.seats.map(seat => seat.player) == [PlayerId(300), PlayerId(100)]
}

test "a wide gap goes with the long wait that earned it" {
  var lobby = Assembler.new(rules_for(3, [1]))
  lobby.join(party_of(1, 1000, [0]), 0)
  for (id, rating) in [(2, 1000), (3, 1400), (4, 1000)] {
    lobby.join(party_of(id, rating, [0]), 90_000)
  }

  invites = invites_in(lobby.tick(90_000))
  expect told(lobby.decline(invites[0].id, PlayerId(100), 90_001))
    == "dismiss 1 for [100], requeue 2 since 90000, requeue 3 since 90000"
}

test "a repair goes ahead of a longer wait" {
  var lobby = rated_lobby(default_rules_for(2, [1]), [[2550]])
  for id in [2, 3] { lobby.join(party_of(id, 1500, [0]), 600_000) }
  invites = lobby.tick(600_000)
  expect told(invites) == "invite 2 to 1, invite 3 to 1"

  lobby.join(party_of(4, 1560, [0]), 600_100)
  expect told(lobby.decline(invites_in(invites)[0].id, PlayerId(200), 600_200))
    == "dismiss 2 for [200], invite 4 to 1"

  expect lobby.tick(601_000) == []
  expect lobby.status(PartyId(1)) == Status { waiting_since: 0, pending_match: none }
}

test "a player who accepted can change their mind" {
  var lobby = lobby_of(rules_for(2, [1]), [[0], [0]])
  invites = invites_in(lobby.tick(10))
  _ = accept_all(edit lobby, invites[..1])
  expect told(lobby.decline(invites[0].id, PlayerId(100), 20))
    == "dismiss 1 for [100], requeue 2 since 2"
}

test "a delayed reply doesn't answer a later invite, even to the same match" {
  var lobby = lobby_of(rules_for(2, [1]), [[0], [0], [0]])
  first = invites_in(lobby.tick(10))[1]
  _ = lobby.decline(first.id, PlayerId(200), 20)
  lobby.join(party_of(2, 1000, [0]), 20)
  expect told(lobby.leave(PartyId(3), 20)) == "invite 2 to 1"
  expect accept_all(edit lobby, [first]) fails :invite_closed
  expect lobby.decline(first.id, PlayerId(200), 20) fails :invite_closed
}

test "a replacement that's missed at the search limit is counted" {
  rules = Rules { ..rules_for(1, [3]), search_limit: 1 }
  var lobby = lobby_of(rules, [[0], [0], [0]])
  invites = invites_in(lobby.tick(10))
  _ = accept_all(edit lobby, invites[..1])
  lobby.join(party_of(4, 1000, [0, 0]), 20)
  expect lobby.abandoned_searches() == 0

  // The duo could replace the two who time out. It's missed then, and again for a new match.
  expect told(lobby.tick(15_010)) == "dismiss 2 for [200], dismiss 3 for [300], requeue 1 since 1"
  with_the_repair = lobby.abandoned_searches()
  expect lobby.tick(15_010) == []
  without_it = lobby.abandoned_searches() - with_the_repair
  expect with_the_repair == without_it + 1
}
