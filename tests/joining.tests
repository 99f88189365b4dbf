import /assembler { Assembler }
import /core/party { Party, PartyId }
import /core/rules { Rules }
import /core/samples { damage, default_rules_for, healer, party_of, rules_for, tank }

test "bad rules are refused" { expect Assembler.new(rules_for(0, [1])) fails :no_seats }

test "a party waits from when it joins until it leaves" {
  var lobby = Assembler.new(rules_for(2, [1, 1]))
  lobby.join(party_of(1, 1000, [tank, healer]), 5)
  expect lobby.status(PartyId(1))?.waiting_since == 5
  expect lobby.leave(PartyId(1), 8) == []
  expect lobby.status(PartyId(1)) is none
  expect lobby.leave(PartyId(1), 8) fails :unknown_party
  lobby.join(party_of(1, 1000, [tank, healer]), 9)
  expect lobby.status(PartyId(1))?.waiting_since == 9
}

test "nobody can queue twice" {
  var lobby = Assembler.new(rules_for(2, [1, 1]))
  duo = party_of(1, 1000, [tank, healer])
  lobby.join(duo, 0)
  expect lobby.join(duo, 1) fails :party_already_queued
  expect lobby.join(
    Party { ..duo, id: PartyId(2), players: duo.players[1..] },
    1,
  ) fails :player_already_queued
}

test "a party that could never play is refused" {
  var lobby = Assembler.new(rules_for(2, [1, 1]))
  solo = party_of(1, 1000, [0])
  expect lobby.join(party_of(1, 1000, []), 0) fails :empty_party
  expect lobby.join(party_of(1, 1000, [0, 0, 0]), 0) fails :party_too_large
  expect lobby.join(
    Party { ..solo, players: solo.players + solo.players },
    0,
  ) fails :repeated_player
  expect lobby.join(party_of(1, 1000, [damage]), 0) fails :unknown_role
  expect lobby.join(party_of(1, 1000, [tank, tank]), 0) fails :roles_clash
}

test "roles that clash are allowed if waiting will widen them" {
  var lobby = Assembler.new(Rules { ..rules_for(2, [1, 1]), off_role_after_ms: 1000 })
  lobby.join(party_of(1, 1000, [tank, tank]), 0)
  expect lobby.status(PartyId(1)) is not none
}

test "a player who only plays a role with no seats is refused, unless they may go off role" {
  rules = default_rules_for(2, [1, 0, 1])
  var strict = Assembler.new(rules)
  expect strict.join(party_of(1, 1500, [healer]), 0) fails :roles_clash
  expect strict.join(party_of(2, 1500, [healer | damage]), 0) succeeds

  var lenient = Assembler.new(Rules { ..rules, off_role_after_ms: 5_000 })
  expect lenient.join(party_of(1, 1500, [healer]), 0) succeeds
}

test "all 64 roles can be named" {
  var lobby = Assembler.new(rules_for(1, [1; 64]))
  lobby.join(party_of(1, 1000, [1 << 63]), 0)
  expect lobby.status(PartyId(1)) is not none
}
