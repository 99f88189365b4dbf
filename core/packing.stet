// Fills every seat of a match with whole parties. Up to its limit the search is exhaustive, because
// a thin queue may hold only one possible match.
//
// It branches only on groups, which are parties of two or more. A solo player can go to any team,
// so one matching settles all of those at once. For two teams of up to six, a Guide tells it which
// branches lead to a match.

import ./fillings { Fillings, Layout, Ways }
import ./footprints { Footprints }
import ./party { RoleSet, any_role, has_role }
import ./rules { Role }
import ./seating { Seating }

pub data Entrant {
  // The caller's own number for this party.
  id: Int,
  // The roles that each of its players may take.
  roles: [RoleSet],
} where not roles.is_empty()

pub data Placement { id: Int, team: Int }

pub spec fn places(placements: [Placement], id: Int) -> Bool {
  any placement in placements { placement.id == id }
}

// A search tried `limit` states of the teams, and still didn't know.
pub data LimitReached {}

// How many seats of each role one team has left.
type OpenSeats = List<Int>

// Places all of `required`, and as many of `optional` as it takes to fill each team exactly.
// Returns none if that can't be done.
pub fn pack(
  team_count: u8,
  seats_per_role: [u8],
  required: [Entrant],
  optional: [Entrant],
  limit: Int,
) -> List<Placement>? {
  claim if succeeds and result is some(found) {
    every entrant in required { places(found, entrant.id) }
  }

  seats = seats_per_role.map(count => Int(count))
  if required.any(entrant => entrant.roles.size > seats.sum()) { return none }
  room = Int(team_count) * seats.sum() - required.sum(entrant => entrant.roles.size)
  small_enough = optional.filter(entrant => entrant.roles.size <= min(room, seats.sum()))
  if small_enough.sum(entrant => entrant.roles.size) < room { return none }

  teams = List<OpenSeats>.filled(team_count, seats)
  if Layout.of(team_count, seats) is not none {
    return search(teams, required, small_enough, limit)
  }

  // It's failing that takes long, and one of these looser tests usually fails too, far sooner.
  for role, count in seats {
    supply = supply_of(role, count, required) + supply_of(role, count, small_enough)
    if supply < count * team_count { return none }
  }

  if not may_fit_ignoring_roles(team_count, seats, required, small_enough, limit) { return none }
  if not may_fit_ignoring_teams(team_count, seats, required, small_enough, limit) { return none }
  search(teams, required, small_enough, limit)
}

// Bounds how many seats of a role these parties could fill. A party is in just one team, so it
// can't fill more than the `seats` that a team has.
fn supply_of(role: Role, seats: Int, entrants: [Entrant]) -> Int {
  entrants.sum(entrant => min(entrant.roles.count(allowed => has_role(allowed, role)), seats))
}

fn may_fit_ignoring_teams(
  team_count: u8,
  seats: OpenSeats,
  required: [Entrant],
  optional: [Entrant],
  limit: Int,
) -> Bool {
  // With only one team, a required group is no different from that many solos.
  var solos = List<Entrant>()
  for entrant in required {
    for roles in entrant.roles.chunks(1) { solos.push(Entrant { id: entrant.id, roles }) }
  }

  may_fit([seats.map(count => count * team_count)], solos, optional, limit)
}

fn may_fit_ignoring_roles(
  team_count: u8,
  seats: OpenSeats,
  required: [Entrant],
  optional: [Entrant],
  limit: Int,
) -> Bool {
  anyone = List.filled(seats.sum(), any_role)
  teams = List<OpenSeats>.filled(team_count, [anyone.size])
  may_fit(teams, with_roles(required, anyone), with_roles(optional, anyone), limit)
}

// A looser search can have more states than the real one, so reaching the limit rules nothing out.
fn may_fit(teams: [OpenSeats], required: [Entrant], optional: [Entrant], limit: Int) -> Bool {
  found = search(teams, required, optional, limit) catch LimitReached(_) { return true }
  found is not none
}

fn with_roles(entrants: [Entrant], roles: [RoleSet]) -> List<Entrant> {
  entrants.map(entrant => Entrant { id: entrant.id, roles: roles[..entrant.roles.size] })
}

fn search(
  teams: [OpenSeats],
  required: [Entrant],
  optional: [Entrant],
  limit: Int,
) -> List<Placement>? {
  claim if succeeds and result is some(found) {
    every entrant in required { places(found, entrant.id) }
  }

  var pool = Pool {
    limit,
    groups: largest_groups_first(required) + largest_groups_first(optional),
    required_groups: required.count(is_group),
    required_solos: required.filter(entrant => not is_group(entrant)),
    optional_solos: optional.filter(entrant => not is_group(entrant)),
  }

  if not pool.groups.is_empty() and Layout.of(teams.size, teams[0]) is some(layout) {
    pool.guide = Guide.new(layout, pool)
  }

  var dead_ends = DeadEnds()
  pool.fill(teams, 0, edit dead_ends)
}

fn largest_groups_first(entrants: [Entrant]) -> List<Entrant> {
  entrants.filter(is_group).sorted_by(group => (-group.roles.size, group.roles))
}

fn is_group(entrant: Entrant) -> Bool { entrant.roles.size > 1 }

type Pool {
  limit: Int,
  // The required groups come first. Of the rest, those with the same roles are next to each other.
  groups: List<Entrant>,
  required_groups: Int,
  required_solos: List<Entrant>,
  optional_solos: List<Entrant>,
  guide: Guide? = none,
}
  claim 0 <= @required_groups <= @groups.size

// These place the required solos, and the required groups in `groups[from..]`.
spec fn Pool.is_met_by(self, placements: [Placement], from: Int) -> Bool {
  every solo in @required_solos { places(placements, solo.id) } and every at, group in @groups {
    if from <= at < @required_groups { places(placements, group.id) }
  }
}

// Knows what `Pool.fill` and `Pool.fill_with_group` would find, without searching.
type Guide {
  layout: Layout,
  ways: List<Ways>,
  // What the solos and `groups[from..]` can fill is `tables[table_of[from]]`.
  tables: List<Fillings>,
  table_of: List<Int>,
}

fn Guide.new(layout: Layout, pool: Pool) -> Guide {
  var fillings = Fillings.new(layout)
  for solo in pool.required_solos { fillings.insist_on(layout.ways(solo.roles)) }
  for solo in pool.optional_solos { _ = fillings.offer(layout.ways(solo.roles)) }

  ways = pool.groups.map(group => layout.ways(group.roles))
  var tables: List<Fillings> = [fillings], table_of = List.filled(ways.size + 1, 0)
  for at in reverse 0..ways.size {
    is_required = at < pool.required_groups
    if is_required { fillings.insist_on(ways[at]) }
    if is_required or fillings.offer(ways[at]) { tables.push(fillings) }
    table_of[at] = tables.size - 1
  }

  Guide { layout, ways, tables, table_of }
}

fn Guide.can_fill(self, teams: [OpenSeats], from: Int) -> Bool {
  @tables[@table_of[from]].has(@layout.seats(teams[0]), @layout.seats(teams[1]))
}

fn Guide.can_fill_with_group(self, teams: [OpenSeats], at: Int) -> Bool {
  later = @tables[@table_of[at + 1]]
  later.has_with(@ways[at], @layout.seats(teams[0]), @layout.seats(teams[1]))
}

// For each state of the teams, the earliest group from which the search has failed to fill them.
type DeadEnds = Map<List<OpenSeats>, Int>

// Fills the teams' open seats from the solos and `groups[from..]`.
fn Pool.fill(self, teams: [OpenSeats], from: Int, edit dead_ends: DeadEnds) -> List<Placement>? {
  claim if succeeds and result is some(found) { @is_met_by(found, from) }

  if @guide is some(guide) and not guide.can_fill(teams, from) { return none }

  state = teams.sorted()
  tried_from = dead_ends.get(state) else Int.max_value()
  if from >= tried_from { return none }
  dead_ends[state] = from  // If this call succeeds, the search is over.
  if dead_ends.size > @limit { fail LimitReached {} }

  if @guide is none and not @has_enough_solos(teams, from) { return none }

  // Seat everyone as if teams didn't matter. That's exact for solos, and hopeful for groups.
  var seating = pooled_seating(teams)
  first_optional = max(from, @required_groups)
  if not seat_all(edit seating, @required_solos) { return none }
  if not seat_all(edit seating, @groups[from..first_optional]) { return none }

  var solos = copy @required_solos
  for solo in @optional_solos {
    if seating.add(solo.roles[0]) { solos.push(solo) }
  }

  is_required = from < @required_groups
  if not is_required and seating.is_full() { return place_solos(solos, seating, teams) }

  if @guide is none {
    _ = seat_all(edit seating, @groups[first_optional..])
    if not seating.is_full() { return none }
  }

  end = if is_required { from + 1 } else { min(tried_from, @groups.size) }
  for at in from..end {
    if at > from and @groups[at].roles == @groups[at - 1].roles { continue }
    if @guide is some(guide) and not guide.can_fill_with_group(teams, at) { continue }
    if @fill_with_group(teams, at, edit dead_ends) is some(placements) { return placements }
  }

  none
}

// A team that has no room for any of `groups[from..]` depends on the solos.
fn Pool.has_enough_solos(self, teams: [OpenSeats], from: Int) -> Bool {
  smallest = @groups[from..].min_by(group => group.roles.size) else return true
  cramped = teams.filter(open => 0 < open.sum() < smallest.roles.size)
  if cramped.is_empty() { return true }

  var seating = pooled_seating(cramped)
  _ = seat_all(edit seating, @required_solos)
  _ = seat_all(edit seating, @optional_solos)
  seating.is_full()
}

fn pooled_seating(teams: [OpenSeats]) -> Seating {
  Seating.new(List.filled_by(teams[0].size, role => teams.sum(team => team[role])))
}

// Tries `groups[at]` in each team, and fills the rest from those after it.
fn Pool.fill_with_group(
  self,
  teams: [OpenSeats],
  at: Int,
  edit dead_ends: DeadEnds,
) -> List<Placement>? {
  claim if succeeds and result is some(found) { @is_met_by(found, at) }

  var next = copy teams
  for team, open in teams {
    if teams[..team].has(open) { continue }
    for taken in Footprints.new(open, @groups[at].roles) {
      for role, seats in open { next[team][role] = seats - taken[role] }
      var placements = @fill(next, at + 1, edit dead_ends) else continue
      placements.push(Placement { id: @groups[at].id, team })
      return placements
    }

    next[team] = open
  }

  none
}

// Seats as many of these parties' players as fit, and returns whether that was all of them.
fn seat_all(edit seating: Seating, entrants: [Entrant]) -> Bool {
  claim seating.size() >= (old seating).size()
  claim if result { seating.size() >= (old seating).size() + entrants.size }

  var did_all_fit = true
  for at, entrant in entrants {
    for nth, allowed in entrant.roles {
      invariant if did_all_fit { seating.size() >= (old seating).size() + at + nth }

      if not seating.add(allowed) { did_all_fit = false }
    }
  }

  did_all_fit
}

// Sends each solo to a team that has an open seat for the role that they got.
fn place_solos(solos: [Entrant], seating: Seating, take teams: List<OpenSeats>) -> List<Placement> {
  claim every at, solo in solos {
    if at < seating.size() { places(result, solo.id) }
  }

  var placements = List<Placement>()
  for at, role in seating.roles() {
    team = teams.find_where(open => open[role] > 0) else panic("the seating has the teams' seats")
    teams[team][role] -= 1
    placements.push(Placement { id: solos[at].id, team })
  }

  placements
}
