// A team that's being put together, and how strong it could still turn out.

import ./party { RoleSet, has_role }
import ./roster { Roster }
import ./rules { Role }
import ./span { Span }

// A party, as a draft sees it.
pub type Prospect {
  // The caller's own number for this party.
  pub readonly id: Int,
  // The roles that each of its players may take.
  pub readonly roles: [RoleSet],
  pub readonly rating: Int,
  // The sum of its players' strengths, and their mean.
  pub readonly strength: Int,
  pub readonly mean_rounded_down: Int,
  pub readonly mean_rounded_up: Int,
} where not roles.is_empty()

pub fn Prospect.new(id: Int, roles: [RoleSet], rating: Int, strength: Int) -> Prospect {
  mean_rounded_down = strength.floor_div(roles.size)
  mean_rounded_up = mean_rounded_down + Int(mean_rounded_down * roles.size < strength)
  Prospect { id, roles, rating, strength, mean_rounded_down, mean_rounded_up }
}

pub fn Prospect.distance_from(self, strength: Int) -> Int { (@mean_rounded_down - strength).abs() }

pub fn Prospect.players_for(self, role: Role) -> Int {
  @roles.count(allowed => has_role(allowed, role))
}

pub fn Prospect.is_peer_of(self, other: Prospect, gap: Int) -> Bool {
  other.id != @id and (other.rating - @rating).abs() <= gap
}

// Lists the other parties of up to `room` players whose ratings are within `gap` of this one's.
pub fn Prospect.peers_in(self, pool: [Prospect], gap: Int, room: Int) -> List<Prospect> {
  var peers = List<Prospect>()
  peers.reserve(pool.size)
  for other in pool {
    if other.roles.size <= room and @is_peer_of(other, gap) { peers.push(other) }
  }

  peers
}

pub fn Prospect.is_like(self, other: Prospect) -> Bool {
  @strength == other.strength and @rating == other.rating and @roles == other.roles
}

// This goes by mean strength, and puts parties that are alike next to each other.
pub fn Prospect.is_ahead_of(self, other: Prospect) -> Bool {
  lead = @mean_rounded_down + @mean_rounded_up - other.mean_rounded_down - other.mean_rounded_up
  if lead != 0 { lead > 0 } else { (@strength, @roles) < (other.strength, other.roles) }
}

pub fn strongest_first(take parties: List<Prospect>) -> List<Prospect> {
  parties.sort_with((a, b) => a.is_ahead_of(b))
  parties
}

pub type Squad {
  roster: Roster,
  pub readonly size: Int,
  pub readonly open: Int,
  pub readonly strength: Int = 0,
  // How many parties and players `reach` has looked at.
  pub readonly work: Int = 0,
}

pub fn Squad.new(seats_per_role: [Int]) -> Squad {
  size = seats_per_role.sum()
  Squad { roster: Roster.new(seats_per_role), size, open: size }
}

pub fn Squad.is_empty(self) -> Bool { @open == @size }

// Returns false, and adds nobody, unless there are roles for the whole party.
pub fn Squad.add(edit self, party: Prospect) -> Bool {
  if party.roles.size > @open { return false }
  for seated, allowed in party.roles {
    if not @roster.add(allowed) {
      @roster.remove_latest(seated)
      return false
    }
  }

  @open -= party.roles.size
  @strength += party.strength
  true
}

pub fn Squad.remove_latest(edit self, party: Prospect) {
  @roster.remove_latest(party.roles.size)
  @open += party.roles.size
  @strength -= party.strength
}

// A quick test of whether the total could be in `goal` with this party, if the strength of each
// player after it is in `others`.
pub fn Squad.could_meet(self, goal: Span, party: Prospect, others: Span) -> Bool {
  left = @open - party.roles.size
  total = @strength + party.strength
  left >= 0
    and goal.meets(Span { low: total + left * others.low, high: total + left * others.high })
}

// The party with the lowest rank is the best to try next for a total of `aim`. Large and awkward
// parties go first, while there are still others to make up for them.
pub fn Squad.rank(self, party: Prospect, aim: Int) -> (Int, Int) {
  par = aim / @size
  lean = @strength + par * @open - aim
  pull = party.strength - par * party.roles.size
  if party.roles.size == @open { return (-@open, (lean + pull).abs()) }
  (-party.roles.size, if @is_empty() { -pull.abs() } else { lean.sign() * pull })
}

// Bounds the total strength that the squad would have once it's filled from `pool`, which is in the
// order of `strongest_first`. Returns none if the pool lacks the players.
pub fn Squad.reach(edit self, pool: [Prospect]) -> Span? {
  Span { low: try @filled_from(pool, :weakest), high: try @filled_from(pool, :strongest) }
}

type End = strongest | weakest

// This lets parties be split. Then no choice beats taking each player in turn who still fits.
fn Squad.filled_from(edit self, pool: [Prospect], end: End) -> Int? {
  var strength = @strength, seated = 0, work = 0
  for nth in 0..pool.size {
    if seated == @open { break }
    party = pool[if end is :strongest { nth } else { pool.size - 1 - nth }]
    work += 1
    if party.roles.size > @open { continue }
    work += party.roles.size
    for allowed in party.roles {
      if not @roster.add(allowed) { continue }
      seated += 1
      strength += if end is :strongest { party.mean_rounded_up } else { party.mean_rounded_down }
    }
  }

  @work += work
  @roster.remove_latest(seated)
  if seated == @open { strength } else { none }
}
