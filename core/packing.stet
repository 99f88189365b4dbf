// Fills every seat of a match with whole parties. Up to its limit the search is exhaustive, because
// a thin queue may hold only one possible match.
//
// It branches only on groups, which are parties of two or more. A solo player can go to any team,
// so one matching settles all of those at once. Two small teams get the guided search, and other
// modes backtrack. Both try the branches in the same order.

part packing/backtracking, packing/guided

import ./candidate { Candidate, borrow_each }
import ./fillings { Fillings, Layout, Ways }
import ./footprints { Footprints }
import ./mode { Mode }
import ./party { RoleSet, any_role }
import ./rules { Role }
import ./seating { Seating }

pub data Placement { id: Int, team: Int }

pub spec fn places(placements: [Placement], id: Int) -> Bool {
  any placement in placements { placement.id == id }
}

// A search tried as many partial lineups as it was allowed, and still didn't know.
pub data LimitReached {}

// How many seats of each role one team has left.
type OpenSeats = List<Int>

// Places all of `required`, and as many of `optional` as it takes to fill each team exactly.
// Returns none if that can't be done. Each state of the teams' open seats counts as one lineup.
pub fn pack(
  mode: Mode,
  required: [read Candidate],
  optional: [read Candidate],
  lineup_limit: Int,
) -> List<Placement>? {
  claim if succeeds and result is some(found) {
    every party in required { places(found, party.id) }
  }

  if required.any(party => party.roles.size > mode.team_size) { return none }
  room = mode.team_count * mode.team_size - required.sum(party => party.roles.size)
  small_enough = optional.filter(party => party.roles.size <= min(room, mode.team_size))
  if small_enough.sum(party => party.roles.size) < room { return none }

  teams = List<OpenSeats>.filled(mode.team_count, mode.seats_per_role)
  match mode.shape {
    :two_small_teams(layout) =>
      follow_guide(layout, teams, Pool.new(required, small_enough), lineup_limit)
    :other => {
      if not passes_looser_tests(mode, required, small_enough, lineup_limit) { return none }
      backtrack(teams, Pool.new(required, small_enough), lineup_limit)
    }
  }
}

// The parties that a search may place.
type Pool {
  // The required groups come first. Of the rest, those with the same roles are next to each other.
  groups: List<read Candidate>,
  required_groups: Int,
  required_solos: List<read Candidate>,
  optional_solos: List<read Candidate>,
}
  claim 0 <= @required_groups <= @groups.size

fn Pool.new(required: [read Candidate], optional: [read Candidate]) -> Pool {
  Pool {
    groups: largest_groups_first(required) + largest_groups_first(optional),
    required_groups: required.count(is_group),
    required_solos: required.filter(party => not is_group(party)),
    optional_solos: optional.filter(party => not is_group(party)),
  }
}

fn largest_groups_first(parties: [read Candidate]) -> List<read Candidate> {
  var groups = parties.filter(is_group)
  groups.sort_with((a, b) => {
    if a.roles.size == b.roles.size { a.roles < b.roles } else { a.roles.size > b.roles.size }
  })

  groups
}

fn is_group(party: Candidate) -> Bool { party.roles.size > 1 }

// These place the required solos, and the required groups in `groups[from..]`.
spec fn Pool.is_met_by(self, placements: [Placement], from: Int) -> Bool {
  every solo in @required_solos { places(placements, solo.id) } and every at, group in @groups {
    if from <= at < @required_groups { places(placements, group.id) }
  }
}

// Adds each optional solo who still fits, and lists all the solos who are then seated.
inline fn Pool.seat_optional_solos(self, edit seating: Seating) -> List<read Candidate> {
  claim @required_solos.is_prefix_of(result) and seating.size() >= (old seating).size()

  var solos = copy @required_solos
  for solo in @optional_solos {
    if seating.add(solo.roles[0]) { solos.push(solo) }
  }

  solos
}

fn pooled_seating(teams: [OpenSeats]) -> Seating {
  Seating.new(List.filled_by(teams[0].size, role => teams.sum(team => team[role])))
}

// Seats as many of these parties' players as fit, and returns whether that was all of them.
fn seat_all(edit seating: Seating, parties: [read Candidate]) -> Bool {
  claim seating.size() >= (old seating).size()
  claim if result { seating.size() >= (old seating).size() + parties.size }

  var did_all_fit = true
  for at, party in parties {
    for nth, allowed in party.roles {
      invariant if did_all_fit { seating.size() >= (old seating).size() + at + nth }

      if not seating.add(allowed) { did_all_fit = false }
    }
  }

  did_all_fit
}

// Sends each solo to a team that has an open seat for the role that they got.
inline fn place_solos(
  solos: [read Candidate],
  seating: Seating,
  take teams: List<OpenSeats>,
) -> List<Placement> {
  claim every at, solo in solos {
    if at < seating.size() { places(result, solo.id) }
  }

  var placements = List<Placement>()
  for at, role in seating.roles() {
    team = teams.find_where(open => open[role] > 0) else panic("the seating has the teams' seats")
    teams[team][role] -= 1
    placements.push(Placement { id: solos[at].id, team })
  }

  placements
}
