// Fills every seat of a match with whole parties. Up to its limit the search is exhaustive, because
// a thin queue may hold only one possible match.
//
// It branches only on groups, which are parties of two or more. A solo player can go to any team,
// so one matching settles all of those at once. Two small teams get the guided search, and other
// modes backtrack. Both try the branches in the same order.

part packing/backtracking, packing/guided

import ./fillings { Fillings, Layout, Ways }
import ./footprints { Footprints }
import ./mode { Mode }
import ./party { RoleSet, any_role, has_role }
import ./rules { Role }
import ./seating { Seating }

pub data Entrant {
  // The caller's own number for this party.
  id: Int,
  // The roles that each of its players may take.
  roles: [RoleSet],
} where not roles.is_empty()

pub data Placement { id: Int, team: Int }

pub spec fn places(placements: [Placement], id: Int) -> Bool {
  any placement in placements { placement.id == id }
}

// A search tried as many partial lineups as it was allowed, and still didn't know.
pub data LimitReached {}

// How many seats of each role one team has left.
type OpenSeats = List<Int>

// Places all of `required`, and as many of `optional` as it takes to fill each team exactly.
// Returns none if that can't be done. Each state of the teams' open seats counts as one lineup.
pub fn pack(
  mode: Mode,
  required: [Entrant],
  optional: [Entrant],
  lineup_limit: Int,
) -> List<Placement>? {
  claim if succeeds and result is some(found) {
    every entrant in required { places(found, entrant.id) }
  }

  if required.any(entrant => entrant.roles.size > mode.team_size) { return none }
  room = mode.team_count * mode.team_size - required.sum(entrant => entrant.roles.size)
  small_enough = optional.filter(entrant => entrant.roles.size <= min(room, mode.team_size))
  if small_enough.sum(entrant => entrant.roles.size) < room { return none }

  teams = List<OpenSeats>.filled(mode.team_count, mode.seats_per_role)
  match mode.shape {
    :two_small_teams(layout) =>
      follow_guide(layout, teams, Pool.new(required, small_enough), lineup_limit)
    :other => {
      if not passes_looser_tests(mode, required, small_enough, lineup_limit) { return none }
      backtrack(teams, Pool.new(required, small_enough), lineup_limit)
    }
  }
}

// The parties that a search may place.
type Pool {
  // The required groups come first. Of the rest, those with the same roles are next to each other.
  groups: List<Entrant>,
  required_groups: Int,
  required_solos: List<Entrant>,
  optional_solos: List<Entrant>,
}
  claim 0 <= @required_groups <= @groups.size

fn Pool.new(required: [Entrant], optional: [Entrant]) -> Pool {
  Pool {
    groups: largest_groups_first(required) + largest_groups_first(optional),
    required_groups: required.count(is_group),
    required_solos: required.filter(entrant => not is_group(entrant)),
    optional_solos: optional.filter(entrant => not is_group(entrant)),
  }
}

fn largest_groups_first(entrants: [Entrant]) -> List<Entrant> {
  entrants.filter(is_group).sorted_by(group => (-group.roles.size, group.roles))
}

fn is_group(entrant: Entrant) -> Bool { entrant.roles.size > 1 }

// These place the required solos, and the required groups in `groups[from..]`.
spec fn Pool.is_met_by(self, placements: [Placement], from: Int) -> Bool {
  every solo in @required_solos { places(placements, solo.id) } and every at, group in @groups {
    if from <= at < @required_groups { places(placements, group.id) }
  }
}

// Seats the required solos, and the required groups in `groups[from..]`, as if teams didn't matter.
// That's exact for solos, and hopeful for groups.
fn Pool.seat_required(self, teams: [OpenSeats], from: Int) -> Seating? {
  claim if result is some(seated) { seated.size() >= @required_solos.size }

  var seating = pooled_seating(teams)
  if not seat_all(edit seating, @required_solos) { return none }
  if not seat_all(edit seating, @groups[min(from, @required_groups)..@required_groups]) {
    return none
  }

  seating
}

// Adds each optional solo who still fits, and lists all the solos who are then seated.
fn Pool.seat_optional_solos(self, edit seating: Seating) -> List<Entrant> {
  claim @required_solos.is_prefix_of(result) and seating.size() >= (old seating).size()

  var solos = copy @required_solos
  for solo in @optional_solos {
    if seating.add(solo.roles[0]) { solos.push(solo) }
  }

  solos
}

fn pooled_seating(teams: [OpenSeats]) -> Seating {
  Seating.new(List.filled_by(teams[0].size, role => teams.sum(team => team[role])))
}

// Seats as many of these parties' players as fit, and returns whether that was all of them.
fn seat_all(edit seating: Seating, entrants: [Entrant]) -> Bool {
  claim seating.size() >= (old seating).size()
  claim if result { seating.size() >= (old seating).size() + entrants.size }

  var did_all_fit = true
  for at, entrant in entrants {
    for nth, allowed in entrant.roles {
      invariant if did_all_fit { seating.size() >= (old seating).size() + at + nth }

      if not seating.add(allowed) { did_all_fit = false }
    }
  }

  did_all_fit
}

// Sends each solo to a team that has an open seat for the role that they got.
fn place_solos(solos: [Entrant], seating: Seating, take teams: List<OpenSeats>) -> List<Placement> {
  claim every at, solo in solos {
    if at < seating.size() { places(result, solo.id) }
  }

  var placements = List<Placement>()
  for at, role in seating.roles() {
    team = teams.find_where(open => open[role] > 0) else panic("the seating has the teams' seats")
    teams[team][role] -= 1
    placements.push(Placement { id: solos[at].id, team })
  }

  placements
}
