// Chooses who plays. Of all the matches that the rules allow, it takes the one with the longest
// wait, and among those the one with the next longest, and so on.

import ./circles { Workload, circles_of }
import ./draft { Request, Standards, draft, is_hopeless }
import ./fillings { Layout }
import ./lead { lead_of }
import ./packing { Entrant, LimitReached, Placement, pack, places }
import ./party { Party, RoleSet }
import ./pick { Pick }
import ./queue { Ticket }
import ./rules { Millis, Rules, elapsed }
import ./seating { role_choices }
import ./squad { Prospect }
import ./windows { Rated, fits_some_window }

// Each pick is a party of `tickets`, has its true wait, and is flexible only if that wait has
// earned that. No two are further apart than the gap that one of them has earned.
pub spec fn is_fair(picks: [Pick], rules: Rules, tickets: [Ticket], now: Millis) -> Bool {
  every pick in picks {
    any ticket in tickets {
      ticket.party == pick.party
        and pick.is_flexible == rules.may_put_off_role(ticket.since, now)
        and pick.waited == max(now - ticket.since, 0)
    }
  }
    and any ticket in tickets {
      is_picked(picks, ticket) and every a in picks {
        every b in picks {
          a.party.mean_rating() - b.party.mean_rating() <= rules.earned_gap(ticket.since, now)
        }
      }
    }
}

pub spec fn is_picked(picks: [Pick], ticket: Ticket) -> Bool {
  any pick in picks { pick.party == ticket.party }
}

// The count has gone up if a search in this call has reached its limit, and is otherwise the same.
pub spec fn counts_abandoned(earlier: u64, later: u64) -> Bool {
  if pack failed _ or draft failed _ { later > earlier } else { later == earlier }
}

// Forms matches until no other is possible. Equal waits are taken in the order given.
// A search that reaches its limit is treated as finding nothing, and is counted in `abandoned`.
pub fn find_matches(
  rules: Rules,
  waiting: [Ticket],
  now: Millis,
  workload: Workload,
  edit abandoned: u64,
) -> List<List<Pick>> {
  claim every picks in result { is_fair(picks, rules, waiting, now) }
  claim counts_abandoned(old abandoned, abandoned)

  var selector = Selector.new(rules, waiting, now, workload)
  var matches = List<List<Pick>>(), order = selector.longest_wait_first(from: 0)
  while selector.choose([], order) is some(placements) {
    invariant counts_abandoned(0, selector.abandoned)

    matches.push(selector.picks(placements))

    // Those who were passed over fit in no match, and fewer parties won't change that.
    first = order.find_where(id => is_placed(placements, id)) else panic("a match isn't empty")
    order = order[first..].filter(id => not is_placed(placements, id))
  }

  abandoned += selector.abandoned
  matches
}

// Completes a match around the parties that are `held` in it. The result is the whole match, and
// has to meet the same standards as a new one.
pub fn find_replacements(
  rules: Rules,
  held: [Ticket],
  waiting: [Ticket],
  now: Millis,
  edit workload: Workload,
  edit abandoned: u64,
) -> List<Pick>? {
  claim if result is some(picks) {
    is_fair(picks, rules, held + waiting, now) and every ticket in held { is_picked(picks, ticket) }
  }

  claim counts_abandoned(old abandoned, abandoned)

  tickets = held + waiting
  var selector = Selector.new(rules, tickets, now, workload)
  order = selector.longest_wait_first(from: held.size)
  placements = selector.choose(List.filled_by(held.size, id => id), order)
  abandoned += selector.abandoned
  selector.record_work(edit workload)
  selector.picks(try placements)
}

// A ticket, with what the search needs to know of it at this moment.
type Candidate {
  party: read Party,
  waited: Millis,
  rating: Int,
  strength: Int,
  is_flexible: Bool,
  roles: List<RoleSet>,
  circle: Int,
}

// How many of one circle's searches have reached their limit, and the work that its drafts have
// done.
data Cost { abandoned: Int = 0, work: Int = 0 }

// Thousands of drafts can each stay under their limit, and add up to longer than an invite lasts.
// So one call's drafts in one circle get this much work, which takes two or three seconds, or more
// in proportion if `search_limit` is above its default.
const work_allowance = 800_000_000
const default_search_limit = 5_000

// An id here is a position in `candidates`.
type Selector {
  rules: read Rules,
  // Only two teams of up to six have one.
  layout: Layout?,
  candidates: List<Candidate>,
  // These are by circle.
  costs: List<Cost>,
  abandoned: u64 = 0,
  // This only chooses which search to try first, and changes no result.
  was_draft_hopeless: Bool = false,
}
  claim every method {
    identical(@rules, old @rules) and identical(@candidates, old @candidates)
  }

spec fn Selector.describes(self, rules: Rules, tickets: [Ticket], now: Millis) -> Bool {
  @rules == rules and @candidates.size == tickets.size and every id, candidate in @candidates {
    candidate.party == tickets[id].party
      and candidate.waited == max(now - tickets[id].since, 0)
      and candidate.rating == tickets[id].party.mean_rating()
      and candidate.is_flexible == rules.may_put_off_role(tickets[id].since, now)
  }
}

spec fn Selector.is_within(self, placements: [Placement], gap: Int) -> Bool {
  every a in placements {
    every b in placements {
      @candidates.get(a.id) is some(first)
        and @candidates.get(b.id) is some(second)
        and first.rating - second.rating <= gap
    }
  }
}

spec fn Selector.keeps_gap(self, placements: [Placement]) -> Bool {
  any placement in placements {
    @candidates.get(placement.id) is some(candidate)
      and @is_within(placements, @rules.earned_gap(0, candidate.waited))
  }
}

fn Selector.new(rules: Rules, tickets: [Ticket], now: Millis, workload: Workload) -> Selector {
  from rules, tickets
  claim result.describes(rules, tickets, now)

  circles = circles_of(tickets, rules.max_gap)
  var costs = List.filled(tickets.size, Cost {})
  for at, circle in circles {
    if workload.get(tickets[at].party.id) is some(work) {
      costs[circle].work = max(costs[circle].work, work)
    }
  }

  var candidates = List<Candidate>()
  for at, ticket in tickets {
    party = ticket.party
    waited = elapsed(ticket.since, now)
    is_flexible = rules.allows_off_role(waited)
    roles = role_choices(party.players, is_flexible).map(choice => choice.allowed())
    candidates.push(Candidate {
      party,
      waited,
      rating: party.rating(),
      strength: party.total_strength(rules.premade_bonus),
      is_flexible,
      roles,
      circle: circles[at],
    })
  }

  layout = Layout.of(rules.team_count, rules.seats_per_role.map(count => Int(count)))
  Selector { rules, layout, candidates, costs }
}

fn Selector.record_work(self, edit workload: Workload) {
  for candidate in @candidates {
    work = @costs[candidate.circle].work
    if work > 0 { workload[candidate.party.id] = work }
  }
}

fn Selector.longest_wait_first(self, from: Int) -> List<Int> {
  var ids = List.filled_by(@candidates.size - from, nth => from + nth)
  ids.sort_with((a, b) => @candidates[a].waited > @candidates[b].waited)
  ids
}

// Goes down `order`, and adds each party to `chosen` if the later ones could still complete a
// match.
fn Selector.choose(edit self, take chosen: List<Int>, order: [Int]) -> List<Placement>? {
  claim if result is some(found) {
    @keeps_gap(found) and every id in old chosen { places(found, id) }
  }

  claim counts_abandoned(old @abandoned, @abandoned)

  var plan = List<Placement>()
  for at, id in order {
    invariant (old chosen).is_prefix_of(chosen)
    invariant plan.is_empty()
      or (@keeps_gap(plan) and every held in old chosen { places(plan, held) })

    chosen.push(id)
    if not is_placed(plan, id) {
      abandoned_before = @abandoned
      plan = @complete(chosen, order[at + 1..]) else {
        _ = chosen.pop()

        // With no work to spare, the later parties would mostly give up too, so this settles for
        // the match that it has.
        is_spent = @abandoned > abandoned_before and @is_out_of_work(@candidates[id].circle)
        if chosen.is_empty() or not is_spent { continue }
        return if plan.is_empty() { none } else { plan }
      }
    }

    if plan.size == chosen.size { return plan }
  }

  none
}

// Finds any match that has all of `required`, and takes the rest from `others`. The gap is the one
// that the longest wait in `required` allows, so nobody in `others` should have waited longer.
fn Selector.complete(edit self, required: [Int], others: [Int]) -> List<Placement>? {
  claim if result is some(found) {
    @keeps_gap(found) and every id in required { places(found, id) }
  }

  claim counts_abandoned(old @abandoned, @abandoned)

  longest = required.max_by(id => @candidates[id].waited) else panic("somebody is required")
  build = @candidates[longest].party.build
  gap = @rules.allowed_gap(@candidates[longest].waited)
  (weakest, strongest) = @rating_range(required)
  if strongest - weakest > gap or required.any(id => @candidates[id].party.build != build) {
    return none
  }

  same_build = others.filter(id => @candidates[id].party.build == build)
  max_lead = @rules.allowed_lead(@candidates[longest].waited)

  // Hopeless drafts come in long runs, and packing before each of them would be wasted.
  if @was_draft_hopeless and @layout is not none and max_lead is some(most) {
    if not @may_fit_some_window(required, same_build, gap, strongest - gap, weakest) { return none }
    if @rules_out(required, same_build, Standards { gap, lead: most }) { return none }
  }

  // Packing ignores strength, but it's much the quicker way to learn that there's no match at all.
  packed = try @pack_within_gap(required, same_build, gap, strongest - gap, weakest)
  lead = max_lead else return packed
  if @lead_in(packed) <= lead { return packed }
  @draft_within(required, same_build, Standards { gap, lead })
}

fn Selector.lead_in(self, placements: [Placement]) -> Int {
  var totals = List.filled(@rules.team_count, 0)
  for placement in placements { totals[placement.team] += @candidates[placement.id].strength }
  lead_of(totals)
}

fn Selector.rules_out(edit self, required: [Int], others: [Int], standards: Standards) -> Bool {
  var work = 0
  @was_draft_hopeless = is_hopeless(@request(required, others, standards), edit work)
  @costs[@candidates[required[0]].circle].work += work
  @was_draft_hopeless
}

fn Selector.draft_within(
  edit self,
  required: [Int],
  others: [Int],
  standards: Standards,
) -> List<Placement>? {
  claim if result is some(plan) {
    @is_within(plan, standards.gap) and every id in required { places(plan, id) }
  }

  claim counts_abandoned(old @abandoned, @abandoned)

  circle = @candidates[required[0]].circle
  var work = 0
  found = draft(@request(required, others, standards), edit work) catch LimitReached(_) {
    @costs[circle].work += work
    @count_abandoned(circle)
    return none
  }

  @costs[circle].work += work
  @was_draft_hopeless = found is none

  // The draft isn't proved, so nobody is invited without this check.
  placements = try found
  (weakest, strongest) = @rating_range(placements.map(placement => placement.id))
  is_sound = strongest - weakest <= standards.gap
    and @lead_in(placements) <= standards.lead
    and required.all(id => is_placed(placements, id))

  if not is_sound { panic("a draft breaks the rules of a match") }
  placements
}

// A match's ratings all lie in `floor..=floor + gap`, for some floor in `low..=high`. This first
// tries all of those floors at once, and only splits them up if that gives too wide a match.
fn Selector.pack_within_gap(
  edit self,
  required: [Int],
  others: [Int],
  gap: Int,
  low: Int,
  high: Int,
) -> List<Placement>? {
  claim if result is some(plan) {
    @is_within(plan, gap) and every id in required { places(plan, id) }
  }

  claim counts_abandoned(old @abandoned, @abandoned)

  circle = @candidates[required[0]].circle
  near = others.filter(id => low <= @candidates[id].rating <= high + gap)
  found = pack(
    @rules.team_count,
    @rules.seats_per_role,
    @entrants(required),
    @entrants(near),
    @search_limit(circle),
  ) catch LimitReached(_) {
    @count_abandoned(circle)
    return none
  }

  placements = try found
  (weakest, strongest) = @rating_range(placements.map(placement => placement.id))
  if strongest - weakest <= gap { return placements }

  if not @may_fit_some_window(required, near, gap, low, high) { return none }
  middle = (low + high).floor_div(2)
  @pack_within_gap(required, near, gap, low, middle)
    else @pack_within_gap(required, near, gap, middle + 1, high)
}

// This is exact for two teams of up to six, and otherwise rules nothing out.
fn Selector.may_fit_some_window(
  self,
  required: [Int],
  others: [Int],
  gap: Int,
  low: Int,
  high: Int,
) -> Bool {
  layout = @layout else return true
  fits_some_window(layout, @rated(required), @rated(others), gap, low, high)
}

fn Selector.request(self, required: [Int], others: [Int], standards: Standards) -> Request {
  circle = @candidates[required[0]].circle
  neighbors = others.filter(id => @candidates[id].circle == circle)
  Request {
    team_count: @rules.team_count,
    seats_per_role: @rules.seats_per_role,
    standards,
    required: @prospects(required),
    optional: @prospects(neighbors),
    limit: @search_limit(circle),
    strangers: others.size - neighbors.size,
  }
}

fn Selector.count_abandoned(edit self, circle: Int) {
  @abandoned += 1
  @costs[circle].abandoned += 1
}

// One hard search means that there are more to come in its circle, so each halves the limit there.
// A state for each seat is still enough for a search that takes few wrong turns.
fn Selector.search_limit(self, circle: Int) -> Int {
  full = Int(@rules.search_limit)
  least = min(Int(@rules.team_count) * @rules.team_size(), full)
  if @is_out_of_work(circle) { return least }
  max(full >> min(@costs[circle].abandoned, 32), least)
}

fn Selector.is_out_of_work(self, circle: Int) -> Bool {
  limit = max(Int(@rules.search_limit), default_search_limit)
  @costs[circle].work > work_allowance / default_search_limit * limit
}

fn Selector.rating_range(self, ids: [Int]) -> (Int, Int) {
  claim every id in ids {
    @candidates.get(id) is some(candidate) and result.0 <= candidate.rating <= result.1
  }

  var weakest = @candidates[ids[0]].rating, strongest = weakest
  for id in ids {
    weakest = min(weakest, @candidates[id].rating)
    strongest = max(strongest, @candidates[id].rating)
  }

  (weakest, strongest)
}

fn Selector.entrants(self, ids: [Int]) -> List<Entrant> {
  ids.map(id => Entrant { id, roles: @candidates[id].roles })
}

fn Selector.rated(self, ids: [Int]) -> List<Rated> {
  ids.map(id => Rated { rating: @candidates[id].rating, roles: @candidates[id].roles })
}

fn Selector.prospects(self, ids: [Int]) -> List<Prospect> {
  from self

  ids.map(id => {
    candidate = @candidates[id]
    Prospect.new(id, candidate.roles, candidate.rating, candidate.strength)
  })
}

spec fn Selector.is_pick_of(self, pick: Pick, placement: Placement) -> Bool {
  @candidates.get(placement.id) is some(candidate)
    and pick.party == candidate.party
    and pick.is_flexible == candidate.is_flexible
    and pick.waited == candidate.waited
}

spec fn Selector.are_picks_of(self, picks: [Pick], placements: [Placement]) -> Bool {
  every pick in picks {
    any placement in placements { @is_pick_of(pick, placement) }
  }
    and every placement in placements {
      any pick in picks { @is_pick_of(pick, placement) }
    }
}

fn Selector.picks(self, placements: [Placement]) -> List<Pick> {
  claim @are_picks_of(result, placements)

  placements.sorted_by(placement => placement.id).map(placement => {
    candidate = @candidates[placement.id]
    Pick {
      party: candidate.party,
      team: placement.team,
      is_flexible: candidate.is_flexible,
      waited: candidate.waited,
    }
  })
}

fn is_placed(placements: [Placement], id: Int) -> Bool {
  placements.any(placement => placement.id == id)
}
