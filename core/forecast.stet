// Bounds how strong each of two small teams could turn out. `Squad.reach` lets parties be split, so
// it can't see that no party of the right size plays the roles that are left. This keeps them
// whole, and lets each be used any number of times instead.

import ./candidate { Candidate }
import ./fillings { Layout, Ways, nobody }
import ./span { Span }
import ./subsets { remainders, subset_count }

// A team's strength so far, the ways that its players could sit, and where its total could end up.
data Outlook { strength: Int, taken: Ways, reach: Span? }

pub type Forecast {
  layout: Layout,
  // The sets of seats that the pool can fill, and how much strength they could put in each.
  fillable: Ways = nobody,
  strengths: [Span; subset_count],
  // For each team, its outlook at first and after each party that has been added.
  teams: List<List<Outlook>> = [],
}

pub fn Forecast.new(layout: Layout, pool: [read Candidate]) -> Forecast {
  var forecast = Forecast { layout, strengths: [Span.empty(); subset_count] }
  forecast.strengths[0] = Span.just(0)
  for party in pool { forecast.count_on(party) }
  for seats in 1..=layout.whole_team() { forecast.combine(seats) }

  empty = forecast.outlook_for(0, nobody)
  forecast.teams = [[empty], [empty]]
  forecast
}

fn Forecast.count_on(edit self, party: Candidate) {
  var left = @layout.ways(party.roles)
  @fillable |= left
  while left != 0 {
    seats = left.trailing_zeros()
    @strengths[seats] = @strengths[seats].joined(Span.just(party.strength))
    left &= left - 1
  }
}

// Tries each way to fill these seats in two parts. The smaller sets have been combined already.
fn Forecast.combine(edit self, seats: Int) {
  var part = (seats - 1) & seats
  while part > seats - part {
    rest = seats - part
    if ((@fillable >> part) & (@fillable >> rest) & 1) == 1 {
      @fillable |= u64(1) << seats
      @strengths[seats] = @strengths[seats].joined(@strengths[part].plus(@strengths[rest]))
    }

    part = (part - 1) & seats
  }
}

pub fn Forecast.add(edit self, party: Candidate, team: Int) {
  before = @outlook(team)
  @teams[team].push(
    @outlook_for(before.strength + party.strength, @layout.ways(party.roles, before.taken))
  )
}

pub fn Forecast.remove_latest(edit self, team: Int) { _ = @teams[team].pop() }

// Returns false if the pool can't complete the teams within `lead` of each other.
pub fn Forecast.allows(self, lead: Int) -> Bool {
  @outlook(0).reach is some(first)
    and @outlook(1).reach is some(second)
    and first.meets(second.plus(Span { low: -lead, high: lead }))
}

fn Forecast.outlook(self, team: Int) -> Outlook { @teams[team][@teams[team].size - 1] }

fn Forecast.outlook_for(self, strength: Int, taken: Ways) -> Outlook {
  var left = remainders(taken, @layout.whole_team()) & @fillable, rest = Span.empty()
  if left == 0 { return Outlook { strength, taken, reach: none } }
  while left != 0 {
    rest = rest.joined(@strengths[left.trailing_zeros()])
    left &= left - 1
  }

  Outlook { strength, taken, reach: rest.plus(Span.just(strength)) }
}
