import /assembler { Assembler }
import /core/party { Party, PartyId, PlayerId }
import /core/rules { Millis }
import /core/samples { default_rules_for, party_of, rules_for }
import ./helpers { invites_in, lobby_of, rated_lobby }

// Players 100 and 101 joined at 1. The first accepted, and the second got them dismissed at 15,010.
fn after_dismissal(did_time_out: Bool = false) -> Assembler {
  var lobby = lobby_of(rules_for(1, [2]), [[0, 0]])
  invite = invites_in(lobby.tick(if did_time_out { 10 } else { 20 }))[0].id
  _ = lobby.accept(invite, PlayerId(100), 20)
  _ = if did_time_out { lobby.tick(15_010) } else { lobby.decline(invite, PlayerId(101), 15_010) }
  lobby
}

fn rejoin(edit lobby: Assembler, members: [Int], now: Millis) -> Millis? {
  duo = party_of(1, 1000, [0, 0])
  lobby.join(Party { ..duo, id: PartyId(9), players: members.map(at => duo.players[at]) }, now)
  lobby.status(PartyId(9))?.waiting_since
}

test "a player who accepted keeps their wait when a party mate fails, with or without that mate" {
  var lobby = after_dismissal(each(false, true))
  members: List<Int> = if each(false, true) { [0] } else { [1, 0] }
  _ = lobby.tick(75_009)
  expect rejoin(edit lobby, members, 75_009) == 1
}

test "the player at fault starts over" {
  var lobby = after_dismissal(each(false, true))
  expect rejoin(edit lobby, [1], 16_000) == 16_000
}

test "a kept wait runs out" {
  var lobby = after_dismissal()
  expect rejoin(edit lobby, [0], 75_010) == 75_010
}

test "a kept wait is used once" {
  var lobby = after_dismissal()
  expect rejoin(edit lobby, [0], 16_000) == 1
  _ = lobby.leave(PartyId(9), 16_000)
  expect rejoin(edit lobby, [0], 17_000) == 17_000
}

test "a new party gets the longest of its members' kept waits" {
  var lobby = lobby_of(rules_for(1, [2]), [[0, 0], [0, 0]])
  for invite in invites_in(lobby.tick(10)) { _ = lobby.decline(invite.id, invite.players[1], 20) }

  order = each([1, 2], [2, 1])
  players = order.map(id => party_of(id, 1000, [0]).players[0])
  lobby.join(Party { ..party_of(9, 1000, []), players }, 30)
  expect lobby.status(PartyId(9))?.waiting_since == 1
}

test "a kept wait doesn't start in the future when the clock has stepped back" {
  var lobby = after_dismissal()
  expect rejoin(edit lobby, [0], 0) == 0
}

test "a kept wait that a tick found to be over doesn't come back when the clock steps back" {
  (ticked_at, since) = each((301_000, 2_000), (300_999, 0))
  var lobby = rated_lobby(default_rules_for(1, [2]), [[1500, 1500]])
  _ = lobby.decline(invites_in(lobby.tick(1_000))[0].id, PlayerId(101), 1_000)
  _ = lobby.tick(u64(ticked_at))
  expect rejoin(edit lobby, [0], 2_000) == u64(since)
}
