// A team that's being put together, and how strong it could still turn out.

import ./candidate { Candidate }
import ./roster { Roster }
import ./span { Span }

pub type Squad {
  roster: Roster,
  pub readonly size: Int,
  pub readonly open: Int,
  pub readonly strength: Int = 0,
  // How many parties and players `reach` has looked at.
  pub readonly work: Int = 0,
}

pub fn Squad.new(seats_per_role: [Int]) -> Squad {
  size = seats_per_role.sum()
  Squad { roster: Roster.new(seats_per_role), size, open: size }
}

pub fn Squad.is_empty(self) -> Bool { @open == @size }

// Returns false, and adds nobody, unless there are roles for the whole party.
pub fn Squad.add(edit self, party: Candidate) -> Bool {
  if party.roles.size > @open { return false }
  for seated, allowed in party.roles {
    if not @roster.add(allowed) {
      @roster.remove_latest(seated)
      return false
    }
  }

  @open -= party.roles.size
  @strength += party.strength
  true
}

pub fn Squad.remove_latest(edit self, party: Candidate) {
  @roster.remove_latest(party.roles.size)
  @open += party.roles.size
  @strength -= party.strength
}

// A quick test of whether the total could be in `goal` with this party, if the strength of each
// player after it is in `others`.
pub fn Squad.could_meet(self, goal: Span, party: Candidate, others: Span) -> Bool {
  left = @open - party.roles.size
  total = @strength + party.strength
  left >= 0
    and goal.meets(Span { low: total + left * others.low, high: total + left * others.high })
}

// The party with the lowest rank is the best to try next for a total of `aim`. Large and awkward
// parties go first, while there are still others to make up for them.
pub fn Squad.rank(self, party: Candidate, aim: Int) -> (Int, Int) {
  par = aim / @size
  lean = @strength + par * @open - aim
  pull = party.strength - par * party.roles.size
  if party.roles.size == @open { return (-@open, (lean + pull).abs()) }
  (-party.roles.size, if @is_empty() { -pull.abs() } else { lean.sign() * pull })
}

// Bounds the total strength that the squad would have once it's filled from `pool`, which is in the
// order of `strongest_first`. Returns none if the pool lacks the players.
pub fn Squad.reach(edit self, pool: [read Candidate]) -> Span? {
  Span { low: try @filled_from(pool, :weakest), high: try @filled_from(pool, :strongest) }
}

type End = strongest | weakest

// This lets parties be split. Then no choice beats taking each player in turn who still fits.
fn Squad.filled_from(edit self, pool: [read Candidate], end: End) -> Int? {
  var strength = @strength, seated = 0, work = 0
  for nth in 0..pool.size {
    if seated == @open { break }
    party = pool[if end is :strongest { nth } else { pool.size - 1 - nth }]
    work += 1
    if party.roles.size > @open { continue }
    work += party.roles.size
    for allowed in party.roles {
      if not @roster.add(allowed) { continue }
      seated += 1
      strength += if end is :strongest { party.mean_rounded_up } else { party.mean_rounded_down }
    }
  }

  @work += work
  @roster.remove_latest(seated)
  if seated == @open { strength } else { none }
}
