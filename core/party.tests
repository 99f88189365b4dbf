import ./samples { healer, party_of, party_with, tank }

test "a party's rating is its players' mean, rounded down" {
  expect party_with(1, [(1000, tank), (1501, healer)]).rating() == 1250
  expect party_with(1, [(1000, tank), (-1001, healer)]).rating() == -1
}

test "a player with no preference wants every role" {
  duo = party_of(1, 1000, [0, healer])
  role = each(0, 1, 63)
  expect has_role(duo.players[0].wanted_roles(), role)
  expect has_role(duo.players[1].wanted_roles(), role) == (role == 1)
}

test "each player gets the bonus once for each party mate" {
  expect party_of(1, 1000, [0]).total_strength(30) == 1000
  expect party_of(1, 1000, [0, 0, 0]).total_strength(30) == 3 * 1060
}
