// The search for modes that are too large for a guide. It tries each branch in turn, and remembers
// the dead ends.

part of packing

fn backtrack(teams: [OpenSeats], pool: Pool, lineup_limit: Int) -> List<Placement>? {
  claim if succeeds and result is some(found) { pool.is_met_by(found, 0) }

  var tried = Tried { lineup_limit }
  pool.fill(teams, 0, edit tried)
}

type Tried {
  lineup_limit: Int,
  // For each state of the teams, the earliest group from which the search has failed to fill them.
  dead_ends: Map<List<OpenSeats>, Int> = Map(),
}

// Fills the teams' open seats from the solos and `groups[from..]`.
fn Pool.fill(self, teams: [OpenSeats], from: Int, edit tried: Tried) -> List<Placement>? {
  claim if succeeds and result is some(found) { @is_met_by(found, from) }

  state = teams.sorted()
  tried_from = tried.dead_ends.get(state) else Int.max_value()
  if from >= tried_from { return none }
  tried.dead_ends[state] = from  // If this call succeeds, the search is over.
  if tried.dead_ends.size > tried.lineup_limit { fail LimitReached {} }
  if not @has_enough_solos(teams, from) { return none }

  // Seat everyone as if teams didn't matter. That's exact for solos, and hopeful for groups.
  var seating = pooled_seating(teams)
  first_optional = max(from, @required_groups)
  if not seat_all(edit seating, @required_solos) { return none }
  if not seat_all(edit seating, @groups[from..first_optional]) { return none }

  solos = @seat_optional_solos(edit seating)
  is_required = from < @required_groups
  if not is_required and seating.is_full() { return place_solos(solos, seating, teams) }

  _ = seat_all(edit seating, @groups[first_optional..])
  if not seating.is_full() { return none }

  end = if is_required { from + 1 } else { min(tried_from, @groups.size) }
  for at in from..end {
    if at > from and @groups[at].roles == @groups[at - 1].roles { continue }
    if @fill_with_group(teams, at, edit tried) is some(placements) { return placements }
  }

  none
}

// A team that has no room for any of `groups[from..]` depends on the solos.
fn Pool.has_enough_solos(self, teams: [OpenSeats], from: Int) -> Bool {
  smallest = @groups[from..].min_by(group => group.roles.size) else return true
  cramped = teams.filter(open => 0 < open.sum() < smallest.roles.size)
  if cramped.is_empty() { return true }

  var seating = pooled_seating(cramped)
  _ = seat_all(edit seating, @required_solos)
  _ = seat_all(edit seating, @optional_solos)
  seating.is_full()
}

// Tries `groups[at]` in each team, and fills the rest from those after it.
fn Pool.fill_with_group(self, teams: [OpenSeats], at: Int, edit tried: Tried) -> List<Placement>? {
  claim if succeeds and result is some(found) { @is_met_by(found, at) }

  var next = copy teams
  for team, open in teams {
    if teams[..team].has(open) { continue }
    for taken in Footprints.new(open, @groups[at].roles) {
      for role, seats in open { next[team][role] = seats - taken[role] }
      var placements = @fill(next, at + 1, edit tried) else continue
      placements.push(Placement { id: @groups[at].id, team })
      return placements
    }

    next[team] = open
  }

  none
}

// It's failing that takes long, and one of these tests usually fails too, far sooner.
fn passes_looser_tests(
  mode: Mode,
  required: [read Candidate],
  optional: [read Candidate],
  lineup_limit: Int,
) -> Bool {
  for role, seats in mode.seats_per_role {
    supply = supply_of(role, seats, required) + supply_of(role, seats, optional)
    if supply < seats * mode.team_count { return false }
  }

  may_fit_ignoring_roles(mode, required, optional, lineup_limit)
    and may_fit_ignoring_teams(mode, required, optional, lineup_limit)
}

// Bounds how many seats of a role these parties could fill. A party is in just one team, so it
// can't fill more than the `seats` that a team has.
fn supply_of(role: Role, seats: Int, parties: [read Candidate]) -> Int {
  parties.sum(party => min(party.players_for(role), seats))
}

fn may_fit_ignoring_teams(
  mode: Mode,
  required: [read Candidate],
  optional: [read Candidate],
  lineup_limit: Int,
) -> Bool {
  // With only one team, a required group is no different from that many solos.
  var solos = List<Candidate>()
  for party in required {
    for allowed in party.roles { solos.push(Candidate.new(party.id, [allowed])) }
  }

  may_fit([mode.pooled_seats()], borrow_each(solos), optional, lineup_limit)
}

fn may_fit_ignoring_roles(
  mode: Mode,
  required: [read Candidate],
  optional: [read Candidate],
  lineup_limit: Int,
) -> Bool {
  // Only a party's size matters here, so one stand-in serves for all the parties of each size.
  largest = (required + optional).max_by(party => party.roles.size)?.roles.size else 0
  stand_ins = List.filled_by(largest, at => Candidate.new(at, List.filled(at + 1, any_role)))
  teams = List<OpenSeats>.filled(mode.team_count, [mode.team_size])
  may_fit(teams, by_size(stand_ins, required), by_size(stand_ins, optional), lineup_limit)
}

fn by_size(stand_ins: [Candidate], parties: [read Candidate]) -> List<read Candidate> {
  from stand_ins

  List<read Candidate>.filled_by(parties.size, at => stand_ins[parties[at].roles.size - 1])
}

// A looser search can have more states than the real one, so reaching the limit rules nothing out.
fn may_fit(
  teams: [OpenSeats],
  required: [read Candidate],
  optional: [read Candidate],
  lineup_limit: Int,
) -> Bool {
  found = backtrack(teams, Pool.new(required, optional), lineup_limit) catch LimitReached(_) {
    return true
  }

  found is not none
}
