// Fills every seat of a match with whole parties, so that the teams are close in strength. Up to
// its lineup limit the search is exhaustive.
//
// Here it matters which team a solo joins, so unlike `packing` this branches on every party. It
// places the required ones, and then completes one team at a time.
//
// It keeps two meters. Lineups bound this one draft, which gives up when they run out. Work never
// stops a draft, but the ledger adds it up, to bound all of a circle's drafts together.

import ./candidate { Candidate, strongest_first }
import ./forecast { Forecast }
import ./mode { Mode, Shape }
import ./packing { LimitReached, Placement }
import ./rules { Role }
import ./span { Span }
import ./squad { Squad }

// How far apart two parties' ratings may be, and two teams' total strengths.
pub data Standards { gap: Int, lead: Int }

// A draft's lineups are counted in quarters. Those that differ only in the last team are far
// quicker to try.
const quarters_per_lineup = 4
const quarters_per_last_team = 1

// Work is counted in steps of about 3 ns, such as a look at one party or player. These take longer.
const copying_work = 2
const seating_work = 70
const setup_work_per_party = 100

// The search recurses for each party that it places, and the lobby leaves it only 1 MiB of stack.
const max_placed = 1_024

// Two small teams are drafted from up to 16 parties without fail. The first party is in the first
// team, and each other is in either or neither, so there are at most 3^15 partial lineups. Even
// with the few that `cover` tries twice, 3,000 times the default limit is enough.
const thin_circle_size = 16
const thin_circle_lineups = 3.pow(thin_circle_size - 1)

// What the lobby is promised of a draft. Two small teams get an answer in a thin circle, however
// much work it takes, and otherwise a time. Other modes get neither.
table Promise | limit_factor: Int | does_work_count: Bool {
  answer      | 3_000             | false
  time        | 1                 | true
  nothing     | 1                 | false
}

// Asks for all of `required`, and as many of `optional` as it takes to fill each team exactly,
// within the standards.
pub data Request {
  mode: read Mode,
  standards: Standards,
  required: List<read Candidate>,
  // These may include strangers, who are on the same build but in another circle.
  optional: List<read Candidate>,
  lineup_limit: Int,
} where not required.is_empty()

// Counts the parties that aren't strangers.
fn Request.circle_size(self) -> Int {
  @required.size + @optional.count(party => party.circle == @required[0].circle)
}

fn Request.promise(self) -> Promise {
  if @mode.shape is :other { return :nothing }
  if @circle_size() <= thin_circle_size { :answer } else { :time }
}

// With more than a few parties, it's quicker to begin with a scarce role. The order also decides
// which teams are found, and so which of two equally good seatings launches.
//
// For that reason strangers count as parties here, and only here, so long as the draft is sure to
// finish in either order. If it weren't, they could cost the circle a match.
fn Request.begins_with_scarce_role(self, promise: Promise) -> Bool {
  if promise is not :answer { return true }
  is_sure_to_finish = @lineup_limit * promise.limit_factor >= thin_circle_lineups
  is_sure_to_finish and @required.size + @optional.size > thin_circle_size
}

// Returns none if the request can't be met, and fails if it reaches its lineup limit first. Either
// way, it adds what it did to `work`.
pub fn draft(request: Request, edit work: Int) -> List<Placement>? {
  var search = Draft.new(request)
  found = search.run(request) catch reached {
    work += search.counted_work()
    fail reached
  }

  work += search.counted_work()
  found
}

// Returns true if `draft` would return none, and then adds the same to `work`. This is only a
// trial, so reaching the limit rules nothing out, and doesn't count as giving up.
pub fn is_hopeless(request: Request, edit work: Int) -> Bool {
  var search = Draft.new(request)
  found = search.run(request) catch LimitReached(_) { return false }
  if found is none { work += search.counted_work() }
  found is none
}

// The required parties leave this many seats of a role to others.
data Shortage { role: Role, seats: Int }

// A role is scarce if no more than this many optional parties can play it.
const scarce_supply = 6

fn worst_shortage(mode: Mode, required: [read Candidate], pool: [read Candidate]) -> Shortage? {
  var worst: Shortage? = none, least = scarce_supply + 1
  for role, count in mode.seats_per_role {
    lacking = count * mode.team_count - required.sum(party => party.players_for(role))
    if lacking <= 0 { continue }
    supply = pool.count(party => party.players_for(role) > 0)
    if supply < least { (worst, least) = (Shortage { role, seats: lacking }, supply) }
  }

  worst
}

// A `pool` here is the parties that could still be placed, in the order of `strongest_first`. A
// method that finds nothing leaves the squads as they were.
type Draft {
  standards: Standards,
  promise: Promise,
  teams: List<Squad>,
  // The whole match as one squad. It has the required parties even before they have teams.
  everyone: Squad,
  shape: Shape,
  // Only two small teams have this. It leaves out the required parties, so it says nothing until
  // they're all placed.
  forecast: Forecast? = none,
  required_count: Int = 0,
  placed: Int = 0,
  // The two meters: what's left of the lineup limit, and the work done apart from the squads'.
  quarters_left: Int,
  work: Int = 0,
}

fn Draft.new(request: Request) -> Draft {
  Request { mode, standards, lineup_limit, .. } = request
  promise = request.promise()
  Draft {
    standards,
    promise,
    shape: mode.shape,
    teams: List.filled(mode.team_count, Squad.new(mode.seats_per_role)),
    everyone: Squad.new(mode.pooled_seats()),
    quarters_left: lineup_limit * promise.limit_factor * quarters_per_lineup,
  }
}

fn Draft.run(edit self, request: Request) -> List<Placement>? {
  Request { mode, required, optional, .. } = request
  ratings = try @admit(required)
  @work += setup_work_per_party * request.circle_size()

  near = optional.filter(party => ratings.has(party.rating))
  pool = strongest_first(near.filter(party => party.roles.size <= @everyone.open))
  if request.begins_with_scarce_role(@promise)
      and worst_shortage(mode, required, near) is some(shortage) {
    return @cover(shortage, required, pool)
  }

  @begin(required, pool)
}

// Adds the required parties to `everyone`, and returns the ratings that could play with them all.
// Returns none if they can't play with each other.
fn Draft.admit(edit self, required: [read Candidate]) -> Span? {
  var ratings = Span.unbounded()
  for party in required {
    if not ratings.has(party.rating) or not @everyone.add(party) { return none }
    ratings = ratings.near(party.rating, @standards.gap)
  }

  ratings
}

// Returns the work that counts toward the circle's allowance.
fn Draft.counted_work(self) -> Int {
  if not @promise.does_work_count { return 0 }
  @work + @everyone.work + @teams.sum(team => team.work)
}

// Tries each choice of parties for a scarce role, as if they were required. Otherwise the bounds
// would count on those players without their party mates, and find out late that they don't fit.
fn Draft.cover(
  edit self,
  shortage: Shortage,
  required: [read Candidate],
  take pool: List<read Candidate>,
) -> List<Placement>? {
  if shortage.seats <= 0 { return @begin(required, pool) }
  while pool.find_where(party => party.players_for(shortage.role) > 0) is some(at) {
    party = pool.remove(at)
    if not @everyone.add(party) { continue }
    left = Shortage { ..shortage, seats: shortage.seats - party.players_for(shortage.role) }
    peers = party.peers_in(pool, @standards.gap, @everyone.open)
    if @cover(left, required + [party], peers) is some(found) { return found }

    @everyone.remove_latest(party)
  }

  none
}

fn Draft.begin(
  edit self,
  required: [read Candidate],
  take pool: List<read Candidate>,
) -> List<Placement>? {
  average = try @average_reach(pool)
  par = average.middle() / @teams[0].size
  hardest_first = required.sorted_by(party => (-party.roles.size, -party.distance_from(par)))
  if @shape is :two_small_teams(layout) { @forecast = Forecast.new(layout, pool) }
  @required_count = required.size

  for party in reverse required {
    pool.insert(pool.partition_point(other => other.is_ahead_of(party)), party)
  }

  @place(hardest_first, pool, average)
}

// Tries the first of `required` in each team, beginning with the one that it would even out most.
fn Draft.place(
  edit self,
  required: [read Candidate],
  pool: [read Candidate],
  average: Span,
) -> List<Placement>? {
  party = required.first() else return @fill_teams(pool)
  if @goal(pool, average) is none { return none }

  // Empty teams are all alike, and come last.
  first_empty = @teams.find_where(squad => squad.is_empty()) else (@teams.size - 1)
  par = average.middle() / @teams[0].size
  pull = (party.mean_rounded_down - par).sign()
  var in_order = List.filled_by(first_empty + 1, team => team)
  in_order.sort_by(team => pull * (@teams[team].strength + par * @teams[team].open))

  rest = pool.filter(other => other.id != party.id)
  for team in in_order {
    if not @seat(party, team, quarters_per_lineup) { continue }
    if @place(required[1..], rest, average) is some(found) {
      return found + [Placement { id: party.id, team }]
    }

    @unseat(party, team)
  }

  none
}

// The team with the fewest open seats goes first, since it has the fewest ways to be filled.
fn Draft.fill_teams(edit self, pool: [read Candidate]) -> List<Placement>? {
  team = @teams.find_min_by(squad => (squad.open == 0, squad.open)) else panic("there's a team")
  if @teams.count(squad => squad.open > 0) > 1 { return @fill(team, pool, pool) }

  var goal = Span.unbounded()
  for at, other in @teams {
    if at == team { continue }
    if not goal.has(other.strength) { return none }
    goal = goal.near(other.strength, @standards.lead)
  }

  reach = try @teams[team].reach(pool)
  if not reach.meets(goal) { return none }
  @fill_last(team, pool, goal.within(reach), Span.unbounded())
}

// Completes this team from `offers`, which it has yet to pass over, and the others from `pool`.
fn Draft.fill(
  edit self,
  team: Int,
  take offers: List<read Candidate>,
  take pool: List<read Candidate>,
) -> List<Placement>? {
  if @teams[team].open == 0 { return @fill_teams(pool) }
  reach = try @teams[team].reach(offers)
  average = try @average_reach(pool)
  goal = try @goal(pool, average)
  if not reach.meets(goal) { return none }

  others = Span { low: offers[offers.size - 1].mean_rounded_down, high: offers[0].mean_rounded_up }

  offers.retain(party => @teams[team].could_meet(goal, party, others))
  aim = goal.nearest(average.middle())
  ranks = offers.map(party => @teams[team].rank(party, aim))
  in_order = List.filled_by(offers.size, at => at).sorted_by(at => ranks[at])

  var is_passed_over = List.filled(offers.size, false)
  for nth, at in in_order {
    party = offers[at]
    is_passed_over[at] = true

    // The teams after an empty one are empty too, and would do no better with this party.
    if @teams[team].is_empty() { pool.retain(other => other.id != party.id) }
    if nth > 0 and party.is_like(offers[in_order[nth - 1]]) { continue }
    if @fill_with(party, team, offers, is_passed_over, pool) is some(found) { return found }
  }

  none
}

fn Draft.fill_with(
  edit self,
  party: Candidate,
  team: Int,
  offers: [read Candidate],
  is_passed_over: [Bool],
  pool: [read Candidate],
) -> List<Placement>? {
  if not @seat(party, team, quarters_per_lineup) { return none }
  if not @everyone.add(party) { panic("the match has its teams' seats") }

  @work += copying_work * pool.size
  gap = @standards.gap
  var later = List<read Candidate>()
  if @teams[team].open > 0 {
    later.reserve(offers.size)
    for at, other in offers {
      if not is_passed_over[at] and party.is_peer_of(other, gap) { later.push(other) }
    }
  }

  if @fill(team, later, party.peers_in(pool, gap, @everyone.open)) is some(found) {
    return found + [Placement { id: party.id, team }]
  }

  @everyone.remove_latest(party)
  @unseat(party, team)
  none
}

// The other teams are full, so any total in `goal` makes a match, from any parties whose ratings
// are in `ratings` and near each other. Most lineups are tried here, so this copies nothing.
fn Draft.fill_last(
  edit self,
  team: Int,
  pool: [read Candidate],
  goal: Span,
  ratings: Span,
) -> List<Placement>? {
  (open, strength) = (@teams[team].open, @teams[team].strength)
  if open == 0 { return [] }

  // The pool is in order, so those who are too strong or too weak are at its ends.
  weakest = pool[pool.size - 1].mean_rounded_down
  most = goal.high - strength - (open - 1) * weakest
  for at in pool.partition_point(party => party.mean_rounded_down > most)..pool.size {
    party = pool[at]
    if strength + open * party.mean_rounded_up < goal.low { break }

    later = Span { low: weakest, high: party.mean_rounded_up }
    if not ratings.has(party.rating) or not @teams[team].could_meet(goal, party, later) { continue }
    if at > 0 and party.is_like(pool[at - 1]) { continue }
    if not @seat(party, team, quarters_per_last_team) { continue }

    narrower = ratings.near(party.rating, @standards.gap)
    can_meet = @teams[team].reach(pool[at + 1..]) is some(reach) and reach.meets(goal)
    if can_meet and @fill_last(team, pool[at + 1..], goal, narrower) is some(found) {
      return found + [Placement { id: party.id, team }]
    }

    @unseat(party, team)
  }

  none
}

// Bounds the mean of the teams' final totals.
fn Draft.average_reach(edit self, pool: [read Candidate]) -> Span? {
  total = try @everyone.reach(pool)
  Span { low: total.low.floor_div(@teams.size), high: -(-total.high).floor_div(@teams.size) }
}

// Returns the span in which every team's total has to end up, or none if some team can't reach it.
fn Draft.goal(edit self, pool: [read Candidate], average: Span) -> Span? {
  // The strongest team will have at least `floor`, and the weakest at most `ceiling`.
  var floor = average.low, ceiling = average.high
  for edit team in @teams {
    reach = try team.reach(pool)
    floor = max(floor, reach.low)
    ceiling = min(ceiling, reach.high)
    if team.is_empty() { break }
  }

  // A team is part of the average, so it can't be a whole lead away from that.
  lead = @standards.lead
  leeway = lead - lead / @teams.size
  low = max(floor - lead, average.low - leeway)
  high = min(ceiling + lead, average.high + leeway)
  if low <= ceiling and floor <= high { Span { low, high } } else { none }
}

// Returns false if the party doesn't fit in this team, or the forecast rules out a match with it.
fn Draft.seat(edit self, party: Candidate, team: Int, quarters: Int) -> Bool {
  if not @teams[team].add(party) { return false }
  @placed += 1
  @quarters_left -= quarters
  @work += seating_work
  if @quarters_left < 0 or @placed > max_placed { fail LimitReached {} }

  edit forecast = @forecast else return true
  forecast.add(party, team)
  if @placed < @required_count or forecast.allows(@standards.lead) { return true }
  @unseat(party, team)
  false
}

fn Draft.unseat(edit self, party: Candidate, team: Int) {
  @teams[team].remove_latest(party)
  if edit @forecast is some(forecast) { forecast.remove_latest(team) }
  @placed -= 1
}
