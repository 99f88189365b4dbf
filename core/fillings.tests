import random

// Tries each player of each party in every seat of the teams that are `open`, as counts by role.
fn can_fill(open: [List<Int>], parties: [List<RoleSet>], required: Int) -> Bool {
  party = parties.first() else return open.all(team => team.sum() == 0)
  if required <= 0 and can_fill(open, parties[1..], 0) { return true }
  [0, 1].any(team => can_seat(open, team, party, parties[1..], required - 1))
}

fn can_seat(
  open: [List<Int>],
  team: Int,
  players: [RoleSet],
  later: [List<RoleSet>],
  required: Int,
) -> Bool {
  allowed = players.first() else return can_fill(open, later, required)
  for role, seats in open[team] {
    if seats == 0 or ((allowed >> role) & 1) == 0 { continue }
    var left = copy open
    left[team][role] -= 1
    if can_seat(left, team, players[1..], later, required) { return true }
  }

  false
}

fn fillings_of(layout: Layout, parties: [List<RoleSet>], required: Int) -> Fillings {
  var fillings = Fillings.new(layout)
  for at, party in reverse parties {
    ways = layout.ways(party)
    if at < required { fillings.insist_on(ways) } else { _ = fillings.offer(ways) }
  }

  fillings
}

const modes: List<List<Int>> = [[1], [3], [1, 0, 2], [1, 1, 1, 1], [1, 2, 3], [1, 1, 1, 1, 1, 1]]

test "a table fills just the seats that trying everything does" (seed: u64) {
  var rng = random.new(seed)
  seats = modes[rng.below(modes.size)]
  layout = Layout.new(seats)
  parties = List.filled_by(1 + rng.below(7), _ => List.filled_by(1 + rng.below(3), _ => {
    u64((1 << rng.below(seats.size)) | (1 << rng.below(seats.size)))
  }))

  required = rng.below(min(parties.size, 3) + 1)
  all = fillings_of(layout, parties, required)
  rest = fillings_of(layout, parties[1..], required - 1)
  for _ in 0..20 {
    open = List.filled_by(2, _ => seats.map(count => rng.below(count + 1)))
    (first, second) = (layout.seats(open[0]), layout.seats(open[1]))
    expect all.has(first, second) == can_fill(open, parties, required)
    expect rest.has_with(layout.ways(parties[0]), first, second)
      == can_fill(open, parties, max(required, 1))
  }

  cut = rng.below(parties.size)
  later = fillings_of(layout, parties[cut..], required - cut)
  expect fillings_of(layout, parties[..cut], required).completes(later)
    == can_fill([seats, seats], parties, required)
}
