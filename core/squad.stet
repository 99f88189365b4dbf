// A team that's being put together, and how strong it could still turn out.

import ./party { RoleSet, has_role }
import ./rules { Role }
import ./seating { Seating }

// A party, as a draft sees it.
pub data Prospect {
  // The caller's own number for this party.
  id: Int,
  // The roles that each of its players may take.
  roles: [RoleSet],
  rating: Int,
  // The sum of its players' strengths.
  strength: Int,
} where not roles.is_empty()

pub fn Prospect.mean_rounded_down(self) -> Int { @strength.floor_div(@roles.size) }

pub fn Prospect.mean_rounded_up(self) -> Int { -(-@strength).floor_div(@roles.size) }

pub fn Prospect.distance_from(self, strength: Int) -> Int {
  (@mean_rounded_down() - strength).abs()
}

pub fn Prospect.players_for(self, role: Role) -> Int {
  @roles.count(allowed => has_role(allowed, role))
}

// Lists the other parties whose ratings are within `gap` of this one's.
pub fn Prospect.peers_in(self, pool: [Prospect], gap: Int) -> List<Prospect> {
  pool.filter(other => other.id != @id and (other.rating - @rating).abs() <= gap)
}

pub fn Prospect.is_like(self, other: Prospect) -> Bool {
  @strength == other.strength and @rating == other.rating and @roles == other.roles
}

// This goes by mean strength, and puts parties that are alike next to each other.
pub fn strongest_first(parties: [Prospect]) -> List<Prospect> {
  parties.sorted_by(party => {
    (-party.mean_rounded_down() - party.mean_rounded_up(), party.strength, party.roles)
  })
}

// Both ends are included.
pub data Span { low: Int, high: Int }

pub fn Span.unbounded() -> Span { Span { low: Int.min_value(), high: Int.max_value() } }

pub fn Span.has(self, value: Int) -> Bool { @low <= value <= @high }

pub fn Span.meets(self, other: Span) -> Bool { @low <= other.high and other.low <= @high }

pub fn Span.middle(self) -> Int { (@low + @high) / 2 }

pub fn Span.nearest(self, value: Int) -> Int { value.clamp(@low, @high) }

// Returns the part that's within `distance` of `center`.
pub fn Span.near(self, center: Int, distance: Int) -> Span {
  Span { low: max(@low, center - distance), high: min(@high, center + distance) }
}

pub type Squad {
  seating: Seating,
  pub readonly size: Int,
  pub readonly open: Int,
  pub readonly strength: Int = 0,
}

pub fn Squad.new(seats_per_role: [Int]) -> Squad {
  size = seats_per_role.sum()
  Squad { seating: Seating.new(seats_per_role), size, open: size }
}

pub fn Squad.is_empty(self) -> Bool { @open == @size }

// Returns false, and adds nobody, unless there are roles for the whole party.
pub fn Squad.add(edit self, party: Prospect) -> Bool {
  if party.roles.size > @open { return false }
  for seated, allowed in party.roles {
    if not @seating.add(allowed) {
      @seating.remove_latest(seated)
      return false
    }
  }

  @open -= party.roles.size
  @strength += party.strength
  true
}

pub fn Squad.remove_latest(edit self, party: Prospect) {
  @seating.remove_latest(party.roles.size)
  @open += party.roles.size
  @strength -= party.strength
}

// A quick test of whether the total could be in `goal` with this party, if the strength of each
// player after it is in `others`.
pub fn Squad.could_meet(self, goal: Span, party: Prospect, others: Span) -> Bool {
  left = @open - party.roles.size
  total = @strength + party.strength
  left >= 0
    and goal.meets(Span { low: total + left * others.low, high: total + left * others.high })
}

// The party with the lowest rank is the best to try next for a total of `aim`. Large and awkward
// parties go first, while there are still others to make up for them.
pub fn Squad.rank(self, party: Prospect, aim: Int) -> (Int, Int) {
  par = aim / @size
  lean = @strength + par * @open - aim
  pull = party.strength - par * party.roles.size
  if party.roles.size == @open { return (-@open, (lean + pull).abs()) }
  (-party.roles.size, if @is_empty() { -pull.abs() } else { lean.sign() * pull })
}

// Bounds the total strength that the squad would have once it's filled from `pool`, which is in the
// order of `strongest_first`. Returns none if the pool lacks the players.
pub fn Squad.reach(edit self, pool: [Prospect]) -> Span? {
  Span { low: try @filled_from(pool, :weakest), high: try @filled_from(pool, :strongest) }
}

type End = strongest | weakest

// This lets parties be split. Then no choice beats taking each player in turn who still fits.
fn Squad.filled_from(edit self, pool: [Prospect], end: End) -> Int? {
  var strength = @strength, seated = 0
  for nth in 0..pool.size {
    if seated == @open { break }
    party = pool[if end is :strongest { nth } else { pool.size - 1 - nth }]
    if party.roles.size > @open { continue }
    for allowed in party.roles {
      if not @seating.add(allowed) { continue }
      seated += 1
      strength += if end is :strongest {
        party.mean_rounded_up()
      } else {
        party.mean_rounded_down()
      }
    }
  }

  @seating.remove_latest(seated)
  if seated == @open { strength } else { none }
}
