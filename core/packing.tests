import random
import ./samples { damage, healer, tank }
import ./seating { RoleChoice, assign_roles }

fn candidates_of(parties: [List<RoleSet>]) -> List<Candidate> {
  List.filled_by(parties.size, id => Candidate.new(id, parties[id]))
}

// Packs two teams, and returns each party's team. The first `required` parties have to be in.
fn teams_of(
  seats: [u8],
  parties: [List<RoleSet>],
  required: Int = 0,
  lineup_limit: Int = 1000,
) -> List<Int?>? {
  candidates = candidates_of(parties)
  all = borrow_each(candidates)
  var teams = List<Int?>.filled(parties.size, none)
  for placement in try pack(Mode.new(2, seats), all[..required], all[required..], lineup_limit) {
    expect teams[placement.id] is none
    teams[placement.id] = placement.team
  }

  teams
}

fn sized(sizes: [Int]) -> List<List<RoleSet>> { sizes.map(size => List.filled(size, any_role)) }

test "ten players aren't a match if a party would have to be split" {
  expect teams_of([5], sized([2, 2, 2, 2, 2])) is none
  expect teams_of([5], sized([4, 3, 3])) is none
  expect teams_of([5], sized([6, 4]), required: each(0, 1)) is none
}

test "a party that doesn't fit is passed over, unless it's required" {
  expect teams_of([5], sized([4, 3, 3, 2, 2])) == [none, 0, 1, 0, 1]
  expect teams_of([5], sized([4, 3, 3, 2, 2]), required: 1) is none
}

test "two healers in one party can't serve both teams" {
  var parties: List<List<RoleSet>> = [[healer, healer | damage], [tank], [tank], [damage], [damage]]
  expect teams_of([1, 1, 1], parties) is none
  parties.push([healer])
  expect teams_of([1, 1, 1], parties) == [0, 0, 1, 1, none, 1]
}

fn fills_both(seats: [u8], parties: [List<RoleSet>], teams: [Int?]) -> Bool {
  [0, 1].all(team => {
    var roles = List<RoleSet>()
    for at, party in parties {
      if teams[at] == team { roles.extend(party) }
    }

    choices = roles.map(wanted => RoleChoice { wanted, is_flexible: false })
    roles.size == seats.sum() and assign_roles(seats, choices) is not none
  })
}

test "a packing is found exactly when trying everything finds one" (seed: u64) {
  var rng = random.new(seed)
  seats: [u8; 3] = [1, 1, 2]
  parties = List.filled_by(7, _ => List.filled_by(1 + rng.below(3), _ => u64(1 + rng.below(6))))
  required = rng.below(4)

  var exists = false
  for code in 0..3.pow(parties.size) {
    teams = List<Int?>.filled_by(parties.size, at => {
      team = code / 3.pow(at) % 3
      if team == 2 { none } else { team }
    })

    if not teams[..required].has(none) and fills_both(seats, parties, teams) { exists = true }
  }

  found = teams_of(seats, parties, required)
  expect (found is not none) == exists
  if found is some(teams) {
    expect not teams[..required].has(none) and fills_both(seats, parties, teams)
  }
}

// Trying every set of roles for one of these parties would take hours, so the test would time out.
test "a search soon answers or gives up, however large the parties are" (seed: u64) {
  var rng = random.new(seed)
  seats = List.filled(24 + rng.below(17), u8(1))
  parties = List.filled_by(2 + rng.below(6), _ => List.filled_by(1 + rng.below(seats.size), _ => {
    if rng.below(8) == 0 { u64(1) << rng.below(seats.size) } else { any_role }
  }))

  with_solos = parties + sized(List.filled(rng.below(seats.size), 1))
  found = teams_of(
    seats,
    with_solos,
    required: rng.below(3),
    lineup_limit: 4,
  ) catch LimitReached(_) {
    return
  }

  if found is some(teams) { expect fills_both(seats, with_solos, teams) }
}

// One party could fill a role's seats in every team if it were split up, but the others can't fill
// them without it. That's plain without a search, so even the lowest limit is enough.
test "a role that too few parties play is ruled out at once, in any mode" (seed: u64) {
  var rng = random.new(seed)
  teams = 2 + rng.below(2)
  seats = List.filled_by(6 + rng.below(4), _ => u8(1 + rng.below(2)))
  scarce = rng.below(seats.size)
  rest = any_role & ~(u64(1) << scarce)

  var parties = List.filled_by(30, _ => List.filled(2 + rng.below(3), rest))
  parties.append(sized([teams * seats[scarce]] + List.filled((teams - 1) * seats[scarce] - 1, 1)))
  rng.shuffle(edit parties)

  candidates = candidates_of(parties)
  all = borrow_each(candidates)
  expect pack(Mode.new(u8(teams), seats), all[..1], all[1..], 1) is none
}

// A tick can make thousands of searches, so it's only quick if none of them wanders. Two teams of
// six hold at most six groups, so a search that goes straight to a match sees at most seven states.
test "for two teams of up to six, a search never takes a wrong turn" (seed: u64) {
  var rng = random.new(seed)
  var seats = List.filled(6, u8(1))
  for _ in 0..rng.below(4) { seats[rng.below(6)] = 0 }
  for _ in 0..rng.below(7 - seats.sum()) { seats[rng.below(6)] += 1 }

  sizes = List.filled_by(3, _ => 1 + rng.below(5))
  odds = List.filled_by(6, _ => [2, 2, 2, 4, 20][rng.below(5)])
  parties = List.filled_by(3 + rng.below(60), _ => List.filled_by(sizes[rng.below(3)], _ => {
    u64([0, 1, 2, 3, 4, 5].sum(role => Int(rng.below(odds[role]) == 0) << role))
  }))

  if teams_of(seats, parties, required: rng.below(4), lineup_limit: 7) is some(teams) {
    expect fills_both(seats, parties, teams)
  }
}
