// Fills every seat of a match with whole parties. The search is exhaustive, because a thin queue
// may hold only one possible match.
//
// It branches only on groups, which are parties of two or more. A solo player can go to any team,
// so one matching settles all of those at once.

import ./party { RoleSet, any_role, has_role }
import ./seating { Seating }

pub data Entrant {
  // The caller's own number for this party.
  id: Int,
  // The roles that each of its players may take.
  roles: [RoleSet],
}

pub data Placement { id: Int, team: Int }

// How many seats of each role one team has left.
type OpenSeats = List<Int>

// Places all of `required`, and as many of `optional` as it takes to fill each team exactly.
// Returns none if that can't be done. No party may be larger than a team.
pub fn pack(
  team_count: u8,
  seats_per_role: [u8],
  required: [Entrant],
  optional: [Entrant],
) -> List<Placement>? {
  seats = seats_per_role.map(count => Int(count))
  room = Int(team_count) * seats.sum() - required.sum(entrant => entrant.roles.size)
  small_enough = optional.filter(entrant => entrant.roles.size <= room)

  // It's failing that takes long, and one of two far smaller searches usually fails too.
  if not fits_ignoring_roles(team_count, seats, required, small_enough) { return none }
  if not fits_ignoring_teams(team_count, seats, required, small_enough) { return none }
  search(List.filled(team_count, seats), required, small_enough)
}

fn fits_ignoring_teams(
  team_count: u8,
  seats: OpenSeats,
  required: [Entrant],
  optional: [Entrant],
) -> Bool {
  // With only one team, a required group is no different from that many solos.
  var solos = List<Entrant>()
  for entrant in required {
    for roles in entrant.roles.chunks(1) { solos.push(Entrant { id: entrant.id, roles }) }
  }

  search([seats.map(count => count * team_count)], solos, optional) is not none
}

fn fits_ignoring_roles(
  team_count: u8,
  seats: OpenSeats,
  required: [Entrant],
  optional: [Entrant],
) -> Bool {
  anyone = List.filled(seats.sum(), any_role)
  teams = List<OpenSeats>.filled(team_count, [anyone.size])
  search(teams, with_roles(required, anyone), with_roles(optional, anyone)) is not none
}

fn with_roles(entrants: [Entrant], roles: [RoleSet]) -> List<Entrant> {
  entrants.map(entrant => Entrant { id: entrant.id, roles: roles[..entrant.roles.size] })
}

fn search(teams: [OpenSeats], required: [Entrant], optional: [Entrant]) -> List<Placement>? {
  pool = Pool {
    groups: largest_groups_first(required) + largest_groups_first(optional),
    required_groups: required.count(is_group),
    required_solos: required.filter(entrant => not is_group(entrant)),
    optional_solos: optional.filter(entrant => not is_group(entrant)),
  }

  var dead_ends = DeadEnds()
  pool.fill(teams, 0, edit dead_ends)
}

fn largest_groups_first(entrants: [Entrant]) -> List<Entrant> {
  entrants.filter(is_group).sorted_by(group => (-group.roles.size, group.roles))
}

fn is_group(entrant: Entrant) -> Bool { entrant.roles.size > 1 }

type Pool {
  // The required groups come first. Of the rest, those with the same roles are next to each other.
  groups: List<Entrant>,
  required_groups: Int,
  required_solos: List<Entrant>,
  optional_solos: List<Entrant>,
}

// For each state of the teams, the earliest group from which the search has failed to fill them.
type DeadEnds = Map<List<OpenSeats>, Int>

// Fills the teams' open seats from the solos and `groups[from..]`.
fn Pool.fill(self, teams: [OpenSeats], from: Int, edit dead_ends: DeadEnds) -> List<Placement>? {
  state = teams.sorted()
  tried_from = dead_ends.get(state) else Int.max_value()
  if from >= tried_from { return none }
  dead_ends[state] = from  // If this call succeeds, the search is over.

  // Seat everyone as if teams didn't matter. That's exact for solos, and hopeful for groups.
  var seating = Seating.new(List.filled_by(teams[0].size, role => teams.sum(team => team[role])))
  first_optional = max(from, @required_groups)
  if not seat_all(edit seating, @required_solos) { return none }
  if not seat_all(edit seating, @groups[from..first_optional]) { return none }

  var solos = copy @required_solos
  for solo in @optional_solos {
    if seating.add(solo.roles[0]) { solos.push(solo) }
  }

  is_required = from < @required_groups
  if not is_required and seating.is_full() { return place_solos(solos, seating, teams) }

  _ = seat_all(edit seating, @groups[first_optional..])
  if not seating.is_full() { return none }

  end = if is_required { from + 1 } else { min(tried_from, @groups.size) }
  for at in from..end {
    if at > from and @groups[at].roles == @groups[at - 1].roles { continue }
    if @fill_with_group(teams, at, edit dead_ends) is some(placements) { return placements }
  }

  none
}

// Tries `groups[at]` in each team, and fills the rest from those after it.
fn Pool.fill_with_group(
  self,
  teams: [OpenSeats],
  at: Int,
  edit dead_ends: DeadEnds,
) -> List<Placement>? {
  group = @groups[at]
  var next = copy teams
  for team, open in teams {
    if teams[..team].has(open) { continue }
    for left in ways_to_seat(group.roles, open) {
      next[team] = left
      var placements = @fill(next, at + 1, edit dead_ends) else continue
      placements.push(Placement { id: group.id, team })
      return placements
    }

    next[team] = open
  }

  none
}

// Seats as many of these parties' players as fit, and returns whether that was all of them.
fn seat_all(edit seating: Seating, entrants: [Entrant]) -> Bool {
  var did_all_fit = true
  for entrant in entrants {
    for allowed in entrant.roles {
      if not seating.add(allowed) { did_all_fit = false }
    }
  }

  did_all_fit
}

// Sends each solo to a team that has an open seat for the role that they got.
fn place_solos(solos: [Entrant], seating: Seating, take teams: List<OpenSeats>) -> List<Placement> {
  var placements = List<Placement>()
  for at, role in seating.roles() {
    team = teams.find_where(open => open[role] > 0) else panic("the seating has the teams' seats")
    teams[team][role] -= 1
    placements.push(Placement { id: solos[at].id, team })
  }

  placements
}

// Lists each distinct set of seats that could be left once a group has joined a team.
fn ways_to_seat(group: [RoleSet], open: OpenSeats) -> Set<OpenSeats> {
  var ways = Set.of([open])
  for allowed in group {
    var next = Set<OpenSeats>()
    for way in ways {
      for role, seats in way {
        if seats == 0 or not has_role(allowed, role) { continue }
        var left = copy way
        left[role] -= 1
        next.add(left)
      }
    }

    ways = next
  }

  ways
}
