// Fills every seat of a match with whole parties, so that the teams are close in strength. Up to
// its limit the search is exhaustive.
//
// Here it matters which team a solo joins, so unlike `packing` this branches on every party. It
// places the required ones, and then completes one team at a time.

import ./candidate { Candidate, strongest_first }
import ./forecast { Forecast }
import ./mode { Mode, Shape }
import ./packing { LimitReached, Placement }
import ./rules { Role }
import ./span { Span }
import ./squad { Squad }

// How far apart two parties' ratings may be, and two teams' total strengths.
pub data Standards { gap: Int, lead: Int }

// What a partial lineup takes from the budget. Those that differ only in the last team are far
// quicker to try.
const lineup_cost = 4
const last_team_cost = 1

// Two teams of up to six are drafted from up to 16 parties without fail. The first party is in the
// first team, and each other is in either or neither, so there are at most 3^15 partial lineups.
// Even with the few that `cover` tries twice, this many times the default limit is enough.
const small_draft_size = 16
const small_draft_factor = 3_000
const small_draft_lineups = 3.pow(small_draft_size - 1)

// Work is counted in steps of about 3 ns, such as a look at one party or player. These take longer.
const copying_work = 2
const seating_work = 70
const setup_work_per_party = 100

// The search recurses for each party that it places, and the lobby leaves it only 1 MiB of stack.
const max_placed = 1_024

// Asks for all of `required`, and as many of `optional` as it takes to fill each team exactly,
// within the standards.
pub data Request {
  mode: read Mode,
  standards: Standards,
  required: List<read Candidate>,
  optional: List<read Candidate>,
  limit: Int,
  // How many more parties the build has, out of everyone's reach. They never decide whether there's
  // a result, but can decide which, and so which of two equally good seatings launches.
  strangers: Int = 0,
}

// Returns none if the request can't be met, and fails if it reaches its limit first. Either way, it
// adds what it did to `work`.
pub fn draft(request: Request, edit work: Int) -> List<Placement>? { attempt(request, edit work) }

// Returns true if a draft would return none, and then adds the same to `work`. Reaching the limit
// here rules nothing out.
pub fn is_hopeless(request: Request, edit work: Int) -> Bool {
  var after = work
  found = attempt(request, edit after) catch LimitReached(_) { return false }
  if found is none { work = after }
  found is none
}

fn attempt(request: Request, edit work: Int) -> List<Placement>? {
  Request { mode, standards, required, optional, limit, strangers } = request
  parties = required.size + optional.size
  is_small = mode.shape is :two_small_teams(_) and parties <= small_draft_size
  var search = Draft {
    standards,
    shape: mode.shape,
    teams: List.filled(mode.team_count, Squad.new(mode.seats_per_role)),
    everyone: Squad.new(mode.pooled_seats()),
    budget: limit * lineup_cost * if is_small { small_draft_factor } else { 1 },
    work: setup_work_per_party * parties,
  }

  var ratings = Span.unbounded()
  for party in required {
    if not ratings.has(party.rating) or not search.everyone.add(party) { return none }
    ratings = ratings.near(party.rating, standards.gap)
  }

  near = optional.filter(party => ratings.has(party.rating))
  pool = strongest_first(near.filter(party => party.roles.size <= search.everyone.open))

  // The order of a search matters to its success, unless it's sure to finish.
  is_sure = limit * small_draft_factor >= small_draft_lineups
  is_crowded = not is_small or (is_sure and parties + strangers > small_draft_size)
  shortage = if is_crowded { worst_shortage(mode, required, near) } else { none }

  // Only two small teams are promised a time, and a small draft is promised an answer.
  is_charged = mode.shape is :two_small_teams(_) and not is_small
  found = search.run(shortage, required, pool) catch reached {
    if is_charged { work += search.total_work() }
    fail reached
  }

  if is_charged { work += search.total_work() }
  found
}

// The required parties leave this many seats of a role to others.
data Shortage { role: Role, seats: Int }

// A role is scarce if no more than this many optional parties can play it.
const scarce_supply = 6

fn worst_shortage(mode: Mode, required: [read Candidate], pool: [read Candidate]) -> Shortage? {
  var worst: Shortage? = none, least = scarce_supply + 1
  for role, count in mode.seats_per_role {
    lacking = count * mode.team_count - required.sum(party => party.players_for(role))
    if lacking <= 0 { continue }
    supply = pool.count(party => party.players_for(role) > 0)
    if supply < least { (worst, least) = (Shortage { role, seats: lacking }, supply) }
  }

  worst
}

// A `pool` here is the parties that could still be placed, in the order of `strongest_first`. A
// method that finds nothing leaves the squads as they were.
type Draft {
  standards: Standards,
  teams: List<Squad>,
  // The whole match as one squad. It has the required parties even before they have teams.
  everyone: Squad,
  shape: Shape,
  // Only two small teams have this. It leaves out the required parties, so it says nothing until
  // they're all placed.
  forecast: Forecast? = none,
  required_count: Int = 0,
  placed: Int = 0,
  work: Int,
  budget: Int,
}

fn Draft.run(
  edit self,
  shortage: Shortage?,
  required: [read Candidate],
  take pool: List<read Candidate>,
) -> List<Placement>? {
  if shortage is some(scarce) { @cover(scarce, required, pool) } else { @begin(required, pool) }
}

fn Draft.total_work(self) -> Int { @work + @everyone.work + @teams.sum(team => team.work) }

// Tries each choice of parties for a scarce role, as if they were required. Otherwise the bounds
// would count on those players without their party mates, and find out late that they don't fit.
fn Draft.cover(
  edit self,
  shortage: Shortage,
  required: [read Candidate],
  take pool: List<read Candidate>,
) -> List<Placement>? {
  if shortage.seats <= 0 { return @begin(required, pool) }
  while pool.find_where(party => party.players_for(shortage.role) > 0) is some(at) {
    party = pool.remove(at)
    if not @everyone.add(party) { continue }
    left = Shortage { ..shortage, seats: shortage.seats - party.players_for(shortage.role) }
    peers = party.peers_in(pool, @standards.gap, @everyone.open)
    if @cover(left, required + [party], peers) is some(found) { return found }

    @everyone.remove_latest(party)
  }

  none
}

fn Draft.begin(
  edit self,
  required: [read Candidate],
  take pool: List<read Candidate>,
) -> List<Placement>? {
  average = try @average_reach(pool)
  par = average.middle() / @teams[0].size
  hardest_first = required.sorted_by(party => (-party.roles.size, -party.distance_from(par)))
  if @shape is :two_small_teams(layout) { @forecast = Forecast.new(layout, pool) }
  @required_count = required.size

  for party in reverse required {
    pool.insert(pool.partition_point(other => other.is_ahead_of(party)), party)
  }

  @place(hardest_first, pool, average)
}

// Tries the first of `required` in each team, beginning with the one that it would even out most.
fn Draft.place(
  edit self,
  required: [read Candidate],
  pool: [read Candidate],
  average: Span,
) -> List<Placement>? {
  party = required.first() else return @fill_teams(pool)
  if @goal(pool, average) is none { return none }

  // Empty teams are all alike, and come last.
  first_empty = @teams.find_where(squad => squad.is_empty()) else (@teams.size - 1)
  par = average.middle() / @teams[0].size
  pull = (party.mean_rounded_down - par).sign()
  var in_order = List.filled_by(first_empty + 1, team => team)
  in_order.sort_by(team => pull * (@teams[team].strength + par * @teams[team].open))

  rest = pool.filter(other => other.id != party.id)
  for team in in_order {
    if not @seat(party, team, lineup_cost) { continue }
    if @place(required[1..], rest, average) is some(found) {
      return found + [Placement { id: party.id, team }]
    }

    @unseat(party, team)
  }

  none
}

// The team with the fewest open seats goes first, since it has the fewest ways to be filled.
fn Draft.fill_teams(edit self, pool: [read Candidate]) -> List<Placement>? {
  team = @teams.find_min_by(squad => (squad.open == 0, squad.open)) else panic("there's a team")
  if @teams.count(squad => squad.open > 0) > 1 { return @fill(team, pool, pool) }

  var goal = Span.unbounded()
  for at, other in @teams {
    if at == team { continue }
    if not goal.has(other.strength) { return none }
    goal = goal.near(other.strength, @standards.lead)
  }

  reach = try @teams[team].reach(pool)
  if not reach.meets(goal) { return none }
  @fill_last(team, pool, goal.within(reach), Span.unbounded())
}

// Completes this team from `offers`, which it has yet to pass over, and the others from `pool`.
fn Draft.fill(
  edit self,
  team: Int,
  take offers: List<read Candidate>,
  take pool: List<read Candidate>,
) -> List<Placement>? {
  if @teams[team].open == 0 { return @fill_teams(pool) }
  reach = try @teams[team].reach(offers)
  average = try @average_reach(pool)
  goal = try @goal(pool, average)
  if not reach.meets(goal) { return none }

  others = Span { low: offers[offers.size - 1].mean_rounded_down, high: offers[0].mean_rounded_up }

  offers.retain(party => @teams[team].could_meet(goal, party, others))
  aim = goal.nearest(average.middle())
  ranks = offers.map(party => @teams[team].rank(party, aim))
  in_order = List.filled_by(offers.size, at => at).sorted_by(at => ranks[at])

  var is_passed_over = List.filled(offers.size, false)
  for nth, at in in_order {
    party = offers[at]
    is_passed_over[at] = true

    // The teams after an empty one are empty too, and would do no better with this party.
    if @teams[team].is_empty() { pool.retain(other => other.id != party.id) }
    if nth > 0 and party.is_like(offers[in_order[nth - 1]]) { continue }
    if @fill_with(party, team, offers, is_passed_over, pool) is some(found) { return found }
  }

  none
}

fn Draft.fill_with(
  edit self,
  party: Candidate,
  team: Int,
  offers: [read Candidate],
  is_passed_over: [Bool],
  pool: [read Candidate],
) -> List<Placement>? {
  if not @seat(party, team, lineup_cost) { return none }
  if not @everyone.add(party) { panic("the match has its teams' seats") }

  @work += copying_work * pool.size
  gap = @standards.gap
  var later = List<read Candidate>()
  if @teams[team].open > 0 {
    later.reserve(offers.size)
    for at, other in offers {
      if not is_passed_over[at] and party.is_peer_of(other, gap) { later.push(other) }
    }
  }

  if @fill(team, later, party.peers_in(pool, gap, @everyone.open)) is some(found) {
    return found + [Placement { id: party.id, team }]
  }

  @everyone.remove_latest(party)
  @unseat(party, team)
  none
}

// The other teams are full, so any total in `goal` makes a match, from any parties whose ratings
// are in `ratings` and near each other. Most lineups are tried here, so this copies nothing.
fn Draft.fill_last(
  edit self,
  team: Int,
  pool: [read Candidate],
  goal: Span,
  ratings: Span,
) -> List<Placement>? {
  (open, strength) = (@teams[team].open, @teams[team].strength)
  if open == 0 { return [] }

  // The pool is in order, so those who are too strong or too weak are at its ends.
  weakest = pool[pool.size - 1].mean_rounded_down
  most = goal.high - strength - (open - 1) * weakest
  for at in pool.partition_point(party => party.mean_rounded_down > most)..pool.size {
    party = pool[at]
    if strength + open * party.mean_rounded_up < goal.low { break }

    later = Span { low: weakest, high: party.mean_rounded_up }
    if not ratings.has(party.rating) or not @teams[team].could_meet(goal, party, later) { continue }
    if at > 0 and party.is_like(pool[at - 1]) { continue }
    if not @seat(party, team, last_team_cost) { continue }

    narrower = ratings.near(party.rating, @standards.gap)
    can_meet = @teams[team].reach(pool[at + 1..]) is some(reach) and reach.meets(goal)
    if can_meet and @fill_last(team, pool[at + 1..], goal, narrower) is some(found) {
      return found + [Placement { id: party.id, team }]
    }

    @unseat(party, team)
  }

  none
}

// Bounds the mean of the teams' final totals.
fn Draft.average_reach(edit self, pool: [read Candidate]) -> Span? {
  total = try @everyone.reach(pool)
  Span { low: total.low.floor_div(@teams.size), high: -(-total.high).floor_div(@teams.size) }
}

// Returns the span in which every team's total has to end up, or none if some team can't reach it.
fn Draft.goal(edit self, pool: [read Candidate], average: Span) -> Span? {
  // The strongest team will have at least `floor`, and the weakest at most `ceiling`.
  var floor = average.low, ceiling = average.high
  for edit team in @teams {
    reach = try team.reach(pool)
    floor = max(floor, reach.low)
    ceiling = min(ceiling, reach.high)
    if team.is_empty() { break }
  }

  // A team is part of the average, so it can't be a whole lead away from that.
  lead = @standards.lead
  leeway = lead - lead / @teams.size
  low = max(floor - lead, average.low - leeway)
  high = min(ceiling + lead, average.high + leeway)
  if low <= ceiling and floor <= high { Span { low, high } } else { none }
}

// Returns false if the party doesn't fit in this team, or the forecast rules out a match with it.
fn Draft.seat(edit self, party: Candidate, team: Int, cost: Int) -> Bool {
  if not @teams[team].add(party) { return false }
  @placed += 1
  @budget -= cost
  @work += seating_work
  if @budget < 0 or @placed > max_placed { fail LimitReached {} }

  edit forecast = @forecast else return true
  forecast.add(party, team)
  if @placed < @required_count or forecast.allows(@standards.lead) { return true }
  @unseat(party, team)
  false
}

fn Draft.unseat(edit self, party: Candidate, team: Int) {
  @teams[team].remove_latest(party)
  if edit @forecast is some(forecast) { forecast.remove_latest(team) }
  @placed -= 1
}
