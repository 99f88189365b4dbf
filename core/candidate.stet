// A party, as every search sees it. The searches pass around lists of borrowed candidates, which
// are cheap to filter and sort.

import ./circles { Circle }
import ./party { RoleSet, has_role }
import ./rules { Role }

pub type Candidate {
  // The caller's own number for this party.
  pub readonly id: Int,
  // The roles that each of its players may take.
  pub readonly roles: List<RoleSet>,
  pub readonly rating: Int,
  // The sum of its players' strengths, and their mean.
  pub readonly strength: Int,
  pub readonly mean_rounded_down: Int,
  pub readonly mean_rounded_up: Int,
  pub readonly circle: Circle,
} where not roles.is_empty()

// A search that goes only by roles has no need of the rest.
pub fn Candidate.new(
  id: Int,
  take roles: List<RoleSet>,
  rating: Int = 0,
  strength: Int = 0,
  circle: Circle = 0,
) -> Candidate {
  mean_rounded_down = strength.floor_div(roles.size)
  mean_rounded_up = mean_rounded_down + Int(mean_rounded_down * roles.size < strength)
  Candidate { id, roles, rating, strength, mean_rounded_down, mean_rounded_up, circle }
}

pub fn borrow_each(candidates: [Candidate]) -> List<read Candidate> {
  var borrowed = List<read Candidate>()
  for candidate in candidates { borrowed.push(candidate) }
  borrowed
}

pub fn Candidate.distance_from(self, strength: Int) -> Int { (@mean_rounded_down - strength).abs() }

pub fn Candidate.players_for(self, role: Role) -> Int {
  @roles.count(allowed => has_role(allowed, role))
}

pub fn Candidate.is_peer_of(self, other: Candidate, gap: Int) -> Bool {
  other.id != @id and (other.rating - @rating).abs() <= gap
}

// Lists the other parties of up to `room` players whose ratings are within `gap` of this one's.
pub fn Candidate.peers_in(
  self,
  pool: [read Candidate],
  gap: Int,
  room: Int,
) -> List<read Candidate> {
  var peers = List<read Candidate>()
  peers.reserve(pool.size)
  for other in pool {
    if other.roles.size <= room and @is_peer_of(other, gap) { peers.push(other) }
  }

  peers
}

pub fn Candidate.is_like(self, other: Candidate) -> Bool {
  @strength == other.strength and @rating == other.rating and @roles == other.roles
}

// This goes by mean strength, and puts parties that are alike next to each other.
pub fn Candidate.is_ahead_of(self, other: Candidate) -> Bool {
  lead = @mean_rounded_down + @mean_rounded_up - other.mean_rounded_down - other.mean_rounded_up
  if lead != 0 { lead > 0 } else { (@strength, @roles) < (other.strength, other.roles) }
}

pub fn strongest_first(take parties: List<read Candidate>) -> List<read Candidate> {
  parties.sort_with((a, b) => a.is_ahead_of(b))
  parties
}
