import random
import ./candidate { borrow_each }
import ./party { RoleSet, any_role }
import ./seating { RoleChoice, assign_roles }

data Sample { roles: List<RoleSet> = [any_role], rating: Int = 0, strength: Int, circle: Int = 0 }

// The first `required` parties have to be in.
data Puzzle {
  team_count: u8 = 2,
  seats: List<u8>,
  standards: Standards,
  parties: List<Sample>,
  required: Int = 1,
}

// Returns each party's team.
fn Puzzle.solve(self, lineup_limit: Int = 5_000) -> List<Int?>? {
  var candidates = List<Candidate>()
  for id, party in @parties {
    candidates.push(Candidate.new(id, party.roles, party.rating, party.strength, party.circle))
  }

  all = borrow_each(candidates)
  mode = Mode.new(@team_count, @seats)
  var work = 0
  found = try draft(
    Request {
      mode,
      standards: @standards,
      required: all[..@required],
      optional: all[@required..],
      lineup_limit,
    },
    edit work,
  )

  var teams = List<Int?>.filled(all.size, none)
  for placement in found {
    expect teams[placement.id] is none
    teams[placement.id] = placement.team
  }

  teams
}

fn Puzzle.members(self, teams: [Int?], team: Int) -> List<Sample> {
  List.filled_by(teams.size, at => at).filter(at => teams[at] == team).map(at => @parties[at])
}

fn Puzzle.has_room(self, members: [Sample]) -> Bool {
  roles = members.flat_map(party => party.roles)
  assign_roles(@seats, roles.map(wanted => RoleChoice { wanted, is_flexible: false })) is not none
}

fn Puzzle.is_solved_by(self, teams: [Int?]) -> Bool {
  sides = List.filled_by(@team_count, team => @members(teams, team))
  if sides.any(side => side.sum(party => party.roles.size) != @seats.sum()) { return false }

  totals = sides.map(side => side.sum(party => party.strength))
  ratings = sides.flat_map(side => side.map(party => party.rating))
  not teams[..@required].has(none)
    and sides.all(side => @has_room(side))
    and totals.all(a => totals.all(b => a - b <= @standards.lead))
    and ratings.all(a => ratings.all(b => a - b <= @standards.gap))
}

// Tries every team, and none, for each party that comes after these.
fn Puzzle.has_solution(self, teams: [Int?]) -> Bool {
  if teams.size == @parties.size { return @is_solved_by(teams) }
  for team in 0..Int(@team_count) {
    next = teams + [some(team)]
    if @has_room(@members(next, team)) and @has_solution(next) { return true }
  }

  teams.size >= @required and @has_solution(teams + [none])
}

const modes: List<(u8, List<u8>)> = [
  (1, [1, 2]),
  (2, [3]),
  (2, [1, 2]),
  (2, [1, 1, 2]),
  (3, [1, 1]),
]

// The numbers are small, so that parties are often alike and totals often just meet the standards.
fn random_puzzle(edit rng: random.Rng) -> Puzzle {
  (team_count, seats) = modes[rng.below(modes.size)]
  parties = List.filled_by(7, _ => Sample {
    roles: List.filled_by(
      [1, 1, 1, 2, 3][rng.below(5)],
      _ => u64(1 + rng.below((1 << seats.size) - 1)),
    ),
    rating: rng.below(4),
    strength: rng.below(13) - 6,
  })

  standards = Standards { gap: 2 + rng.below(2), lead: rng.below(5) }
  Puzzle { team_count, seats, standards, parties, required: 1 + rng.below(3) }
}

test "a draft finds a match exactly when trying everything does" (seed: u64) {
  var rng = random.new(seed)
  for _ in 0..10 {
    var puzzle = random_puzzle(edit rng)
    exists = puzzle.has_solution([])

    // Parties that are far outside the gap change nothing, except that the draft is no longer
    // in a thin circle.
    for outsiders in [0, 10] {
      puzzle.parties.grow_by(outsiders, Sample { rating: 100, strength: 0 })
      found = puzzle.solve()
      expect (found is not none) == exists
      if found is some(teams) { expect puzzle.is_solved_by(teams) }
    }
  }
}

// Launches break ties by the teams that a draft found, so this keeps their seats as they've been.
test "strangers give the same teams as parties of the circle who are out of reach" (seed: u64) {
  var rng = random.new(seed)
  for _ in 0..10 {
    puzzle = random_puzzle(edit rng)
    answers = [0, 1].map(circle => {
      outsiders = List.filled(10, Sample { rating: 100, strength: 0, circle })
      Puzzle { ..puzzle, parties: puzzle.parties + outsiders }.solve()
    })

    expect answers[0] == answers[1]
  }
}

// The teams have to be level, but only the first solo's strength is odd. No bound can see that.
fn hopeless(team_size: u8, solos: Int) -> Puzzle {
  var rng = random.new(1)
  others = List.filled_by(solos - 1, _ => Sample { strength: 2 * rng.below(100_000) })
  parties = [Sample { strength: 100_001 }] + others
  Puzzle { seats: [team_size], standards: Standards { gap: 0, lead: 0 }, parties }
}

test "a hopeless draft of 16 parties is finished at the default limit" {
  expect hopeless(6, 16).solve() is none
}

test "a hopeless draft gives up if it has 60 parties, or 16 and a low limit" {
  expect hopeless(each(5, 6, 12), 60).solve() fails LimitReached {}
  expect hopeless(6, 16).solve(lineup_limit: 1) fails LimitReached {}
}

test "a role that only a far weaker party can fill is soon found to rule out a match" {
  var parties =
    List.filled_by(60, at => Sample { roles: [u64(2) << (at % 4)], strength: 1000 + 9 * at })
  parties.push(Sample { roles: [1], strength: 1500 })
  parties.push(Sample { roles: [1, 2, 4], strength: 3 * 500 })
  puzzle = Puzzle { seats: [1, 1, 1, 1, 1], standards: Standards { gap: 0, lead: 250 }, parties }
  expect puzzle.solve(lineup_limit: 20) is none
}

// Split up, the duos would have players for every seat, and strengths to match the first party's.
test "a team that only a far weaker solo can complete is soon found to rule out a match" {
  duos = List.filled_by(30, at => Sample { roles: [any_role, any_role], strength: 2_900 + 7 * at })
  squad = Sample { roles: List.filled(5, any_role), strength: 7_500 }
  parties = [squad] + duos + [Sample { strength: 500 }]
  puzzle = Puzzle { seats: [5], standards: Standards { gap: 0, lead: 250 }, parties }
  expect puzzle.solve(lineup_limit: 1) is none
}

test "a draft of thousands gives up before it runs out of stack" {
  parties = List.filled(2 * max_placed, Sample { strength: 0 })
  puzzle = Puzzle {
    team_count: 16,
    seats: [128],
    standards: Standards { gap: 0, lead: 0 },
    parties,
  }

  expect puzzle.solve() fails LimitReached {}
}
