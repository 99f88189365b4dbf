import ./samples { damage, healer, tank }

fn strict(wanted: RoleSet) -> RoleChoice { RoleChoice { wanted, is_flexible: false } }
fn flexible(wanted: RoleSet) -> RoleChoice { RoleChoice { wanted, is_flexible: true } }

test "earlier players move along to make room" {
  choices = [strict(tank | healer), strict(healer | damage), strict(tank)]
  expect assign_roles([1, 1, 1], choices) == [1, 2, 0]
}

test "two players who insist on one seat don't fit" {
  expect assign_roles([1, 1], [strict(tank), strict(tank)]) is none
}

test "a flexible player gives way, but doesn't take a seat that another wants" {
  expect assign_roles([1, 1, 1], [flexible(tank), strict(tank), flexible(healer)]) == [2, 0, 1]
}

// Tries every role for every player.
fn fewest_off_role(open: [u8], choices: [RoleChoice]) -> Int? {
  choice = choices.first() else return 0
  var totals = List<Int>()
  for role, seats in open {
    is_wanted = ((choice.wanted >> role) & 1) == 1
    if seats == 0 or not (is_wanted or choice.is_flexible) { continue }
    var left = copy open
    left[role] -= 1
    rest = fewest_off_role(left, choices[1..]) else continue
    totals.push(if is_wanted { rest } else { rest + 1 })
  }

  totals.min()
}

test "every team of four gets the best roles that it could" {
  seats: [u8; 3] = [1, 1, 2]
  kinds = List.filled_by(14, n => RoleChoice { wanted: u64(n % 7 + 1), is_flexible: n >= 7 })
  for code in 0..kinds.size.pow(4) {
    choices = List.filled_by(4, at => kinds[code / kinds.size.pow(at) % kinds.size])
    expect off_role_count(seats, choices) == fewest_off_role(seats, choices)
    roles = assign_roles(seats, choices) else continue
    expect roles.sorted() == [0, 1, 2, 2]
    for at, role in roles { expect has_role(choices[at].allowed(), role) }
  }
}

test "a seat that's given back can be taken, even after a player was turned away" {
  var seating = Seating.new([1, 1])
  expect seating.add(tank | healer) and seating.add(tank) and not seating.add(healer)
  seating.remove_latest(1)
  expect seating.add(healer) and seating.roles() == [0, 1]
}
