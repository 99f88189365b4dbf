// Chooses who plays. Of all the matches that the rules allow, it takes the one with the longest
// wait, and among those the one with the next longest, and so on.

import ./candidate { Candidate }
import ./circles { circles_of }
import ./draft { Request, Standards, draft, is_hopeless }
import ./lead { lead_of }
import ./ledger { Ledger }
import ./mode { Mode }
import ./packing { LimitReached, Placement, pack, places }
import ./pick { Pick }
import ./queue { Ticket }
import ./rules { Millis, Rules, elapsed }
import ./seating { role_choices }
import ./windows { fits_some_window }

// Each pick is a party of `tickets`, has its true wait, and is flexible only if that wait has
// earned that. No two are further apart than the gap that one of them has earned.
pub spec fn is_fair(picks: [Pick], rules: Rules, tickets: [Ticket], now: Millis) -> Bool {
  every pick in picks {
    any ticket in tickets {
      ticket.party == pick.party
        and pick.is_flexible == rules.may_put_off_role(ticket.since, now)
        and pick.waited == max(now - ticket.since, 0)
    }
  }
    and any ticket in tickets {
      is_picked(picks, ticket) and every a in picks {
        every b in picks {
          a.party.mean_rating() - b.party.mean_rating() <= rules.earned_gap(ticket.since, now)
        }
      }
    }
}

pub spec fn is_picked(picks: [Pick], ticket: Ticket) -> Bool {
  any pick in picks { pick.party == ticket.party }
}

// The count has gone up if a search in this call has reached its limit, and is otherwise the same.
pub spec fn counts_abandoned(earlier: u64, later: u64) -> Bool {
  if pack failed _ or draft failed _ { later > earlier } else { later == earlier }
}

// Forms matches until no other is possible. Equal waits are taken in the order given.
// A search that reaches its limit is treated as finding nothing, and is counted in the ledger.
pub fn find_matches(
  rules: Rules,
  waiting: [Ticket],
  now: Millis,
  edit ledger: Ledger,
) -> List<List<Pick>> {
  claim every picks in result { is_fair(picks, rules, waiting, now) }
  claim counts_abandoned(old ledger.abandoned, ledger.abandoned)

  var selector = Selector.new(rules, waiting, now, edit ledger)
  var matches = List<List<Pick>>(), order = selector.longest_wait_first(from: 0)
  while selector.choose([], order, edit ledger) is some(placements) {
    matches.push(selector.picks(placements))

    // Those who were passed over fit in no match, and fewer parties won't change that.
    first = order.find_where(id => is_placed(placements, id)) else panic("a match isn't empty")
    order = order[first..].filter(id => not is_placed(placements, id))
  }

  matches
}

// Completes a match around the parties that are `held` in it. The result is the whole match, and
// has to meet the same standards as a new one.
pub fn find_replacements(
  rules: Rules,
  held: [Ticket],
  waiting: [Ticket],
  now: Millis,
  edit ledger: Ledger,
) -> List<Pick>? {
  claim if result is some(picks) {
    is_fair(picks, rules, held + waiting, now) and every ticket in held { is_picked(picks, ticket) }
  }

  claim counts_abandoned(old ledger.abandoned, ledger.abandoned)

  tickets = held + waiting
  var selector = Selector.new(rules, tickets, now, edit ledger)
  order = selector.longest_wait_first(from: held.size)
  placements = selector.choose(List.filled_by(held.size, id => id), order, edit ledger)
  selector.picks(try placements)
}

// An id here is a position in both `tickets` and `candidates`.
type Selector {
  rules: read Rules,
  mode: Mode,
  now: Millis,
  tickets: [Ticket],
  candidates: List<Candidate>,
  // This only chooses which search to try first, and changes no result.
  was_draft_hopeless: Bool = false,
}
  claim every id, candidate in @candidates { candidate.id == id }
  claim every method {
    identical(self, Selector { ..old self, was_draft_hopeless: @was_draft_hopeless })
  }

spec fn Selector.describes(self, rules: Rules, tickets: [Ticket], now: Millis) -> Bool {
  @rules == rules
    and @tickets == tickets
    and @now == now
    and @candidates.size == tickets.size
    and every id, candidate in @candidates { candidate.rating == tickets[id].party.mean_rating() }
}

spec fn Selector.is_within(self, placements: [Placement], gap: Int) -> Bool {
  every a in placements {
    every b in placements {
      @candidates.get(a.id) is some(first)
        and @candidates.get(b.id) is some(second)
        and first.rating - second.rating <= gap
    }
  }
}

spec fn Selector.keeps_gap(self, placements: [Placement]) -> Bool {
  any placement in placements {
    @tickets.get(placement.id) is some(ticket)
      and @is_within(placements, @rules.earned_gap(ticket.since, @now))
  }
}

fn Selector.new(rules: Rules, tickets: [Ticket], now: Millis, edit ledger: Ledger) -> Selector {
  from rules, tickets
  claim result.describes(rules, tickets, now)

  circles = circles_of(tickets, rules.max_gap)
  ledger.open(tickets, circles)

  var candidates = List<Candidate>()
  for id, ticket in tickets {
    party = ticket.party
    is_flexible = rules.allows_off_role(elapsed(ticket.since, now))
    roles = role_choices(party.players, is_flexible).map(choice => choice.allowed())
    strength = party.total_strength(rules.premade_bonus)
    candidates.push(Candidate.new(id, roles, party.rating(), strength, circles[id]))
  }

  Selector {
    rules,
    mode: Mode.new(rules.team_count, rules.seats_per_role),
    now,
    tickets,
    candidates,
  }
}

fn Selector.waited(self, id: Int) -> Millis { elapsed(@tickets[id].since, @now) }

fn Selector.longest_wait_first(self, from: Int) -> List<Int> {
  var ids = List.filled_by(@candidates.size - from, nth => from + nth)
  ids.sort_with((a, b) => @waited(a) > @waited(b))
  ids
}

// Goes down `order`, and adds each party to `chosen` if the later ones could still complete a
// match. `plan` is the match in hand, which has all of those who have been chosen.
fn Selector.choose(
  edit self,
  take chosen: List<Int>,
  order: [Int],
  edit ledger: Ledger,
) -> List<Placement>? {
  claim if result is some(found) {
    @keeps_gap(found) and every id in old chosen { places(found, id) }
  }

  claim counts_abandoned(old ledger.abandoned, ledger.abandoned)

  var plan = List<Placement>()
  for at, id in order {
    invariant (old chosen).is_prefix_of(chosen)
    invariant plan.is_empty()
      or (@keeps_gap(plan) and every held in old chosen { places(plan, held) })

    if not is_placed(plan, id) {
      plan = match take @consider(id, chosen, order[at + 1..], edit ledger) {
        :plays(with_it) => with_it
        :passed_over => continue
        :out_of_work => break
      }
    }

    chosen.push(id)
    if plan.size == chosen.size { break }
  }

  if plan.is_empty() { none } else { plan }
}

type Verdict =
  // This match has the party, and those who were chosen before it.
  | plays(List<Placement>)
  | passed_over
  // Its search gave up, in a circle that's out of work. Most later searches there would give up
  // too, so the match in hand will have to do.
  | out_of_work

// Decides whether a party can join those who are `chosen`, with `later` ones to fill the match.
fn Selector.consider(
  edit self,
  id: Int,
  chosen: [Int],
  later: [Int],
  edit ledger: Ledger,
) -> Verdict {
  claim if result is :plays(found) {
    @keeps_gap(found) and every held in chosen { places(found, held) }
  }

  claim counts_abandoned(old ledger.abandoned, ledger.abandoned)

  abandoned_before = ledger.abandoned
  if @complete(chosen + [id], later, edit ledger) is some(found) { return :plays(found) }

  // Until somebody is chosen, the next party may be in a circle that has work to spare.
  if chosen.is_empty() or ledger.abandoned == abandoned_before { return :passed_over }
  if ledger.is_out_of_work(@candidates[id].circle) { :out_of_work } else { :passed_over }
}

// Finds any match that has all of `required`, and takes the rest from `others`. The gap is the one
// that the longest wait in `required` allows, so nobody in `others` should have waited longer.
fn Selector.complete(
  edit self,
  required: [Int],
  others: [Int],
  edit ledger: Ledger,
) -> List<Placement>? {
  claim if result is some(found) {
    @keeps_gap(found) and every id in required { places(found, id) }
  }

  claim counts_abandoned(old ledger.abandoned, ledger.abandoned)

  longest = required.max_by(id => @waited(id)) else panic("somebody is required")
  build = @tickets[longest].party.build
  gap = @rules.allowed_gap(@waited(longest))
  (weakest, strongest) = @rating_range(required)
  if strongest - weakest > gap or required.any(id => @tickets[id].party.build != build) {
    return none
  }

  same_build = others.filter(id => @tickets[id].party.build == build)
  max_lead = @rules.allowed_lead(@waited(longest))

  // Hopeless drafts come in long runs, and packing before each of them would be wasted.
  if @was_draft_hopeless and @mode.shape is :two_small_teams(_) and max_lead is some(most) {
    if not @may_fit_some_window(required, same_build, gap, strongest - gap, weakest) { return none }
    if @rules_out(required, same_build, Standards { gap, lead: most }, edit ledger) { return none }
  }

  // Packing ignores strength, but it's much the quicker way to learn that there's no match at all.
  packed = try @pack_within_gap(required, same_build, gap, strongest - gap, weakest, edit ledger)
  lead = max_lead else return packed
  if @lead_in(packed) <= lead { return packed }
  @draft_within(required, same_build, Standards { gap, lead }, edit ledger)
}

fn Selector.lead_in(self, placements: [Placement]) -> Int {
  var totals = List.filled(@rules.team_count, 0)
  for placement in placements { totals[placement.team] += @candidates[placement.id].strength }
  lead_of(totals)
}

fn Selector.rules_out(
  edit self,
  required: [Int],
  others: [Int],
  standards: Standards,
  edit ledger: Ledger,
) -> Bool {
  circle = @candidates[required[0]].circle
  request = @request(required, others, standards, ledger.lineup_limit(circle))
  @was_draft_hopeless = is_hopeless(request, edit ledger.work(circle))
  @was_draft_hopeless
}

fn Selector.draft_within(
  edit self,
  required: [Int],
  others: [Int],
  standards: Standards,
  edit ledger: Ledger,
) -> List<Placement>? {
  claim if result is some(plan) {
    @is_within(plan, standards.gap) and every id in required { places(plan, id) }
  }

  claim counts_abandoned(old ledger.abandoned, ledger.abandoned)

  circle = @candidates[required[0]].circle
  request = @request(required, others, standards, ledger.lineup_limit(circle))
  found = draft(request, edit ledger.work(circle)) catch LimitReached(_) {
    ledger.count_abandoned(circle)
    return none
  }

  @was_draft_hopeless = found is none

  // The draft isn't proved, so nobody is invited without this check.
  placements = try found
  (weakest, strongest) = @rating_range(placements.map(placement => placement.id))
  is_sound = strongest - weakest <= standards.gap
    and @lead_in(placements) <= standards.lead
    and required.all(id => is_placed(placements, id))

  if not is_sound { panic("a draft breaks the rules of a match") }
  placements
}

// A match's ratings all lie in `floor..=floor + gap`, for some floor in `low..=high`. This first
// tries all of those floors at once, and only splits them up if that gives too wide a match.
fn Selector.pack_within_gap(
  self,
  required: [Int],
  others: [Int],
  gap: Int,
  low: Int,
  high: Int,
  edit ledger: Ledger,
) -> List<Placement>? {
  claim if result is some(plan) {
    @is_within(plan, gap) and every id in required { places(plan, id) }
  }

  claim counts_abandoned(old ledger.abandoned, ledger.abandoned)

  circle = @candidates[required[0]].circle
  near = others.filter(id => low <= @candidates[id].rating <= high + gap)
  found = pack(
    @mode,
    @parties(required),
    @parties(near),
    ledger.lineup_limit(circle),
  ) catch LimitReached(_) {
    ledger.count_abandoned(circle)
    return none
  }

  placements = try found
  (weakest, strongest) = @rating_range(placements.map(placement => placement.id))
  if strongest - weakest <= gap { return placements }

  if not @may_fit_some_window(required, near, gap, low, high) { return none }
  middle = (low + high).floor_div(2)
  @pack_within_gap(required, near, gap, low, middle, edit ledger)
    else @pack_within_gap(required, near, gap, middle + 1, high, edit ledger)
}

// This is exact for two teams of up to six, and otherwise rules nothing out.
fn Selector.may_fit_some_window(
  self,
  required: [Int],
  others: [Int],
  gap: Int,
  low: Int,
  high: Int,
) -> Bool {
  :two_small_teams(layout) = @mode.shape else return true
  fits_some_window(layout, @parties(required), @parties(others), gap, low, high)
}

fn Selector.request(
  self,
  required: [Int],
  others: [Int],
  standards: Standards,
  lineup_limit: Int,
) -> Request {
  Request {
    mode: @mode,
    standards,
    required: @parties(required),
    optional: @parties(others),
    lineup_limit,
  }
}

fn Selector.rating_range(self, ids: [Int]) -> (Int, Int) {
  claim every id in ids {
    @candidates.get(id) is some(candidate) and result.0 <= candidate.rating <= result.1
  }

  var weakest = @candidates[ids[0]].rating, strongest = weakest
  for id in ids {
    weakest = min(weakest, @candidates[id].rating)
    strongest = max(strongest, @candidates[id].rating)
  }

  (weakest, strongest)
}

fn Selector.parties(self, ids: [Int]) -> List<read Candidate> {
  from self

  List<read Candidate>.filled_by(ids.size, at => @candidates[ids[at]])
}

spec fn Selector.is_pick_of(self, pick: Pick, placement: Placement) -> Bool {
  @tickets.get(placement.id) is some(ticket)
    and pick.party == ticket.party
    and pick.is_flexible == @rules.may_put_off_role(ticket.since, @now)
    and pick.waited == max(@now - ticket.since, 0)
}

spec fn Selector.are_picks_of(self, picks: [Pick], placements: [Placement]) -> Bool {
  every pick in picks {
    any placement in placements { @is_pick_of(pick, placement) }
  }
    and every placement in placements {
      any pick in picks { @is_pick_of(pick, placement) }
    }
}

fn Selector.picks(self, placements: [Placement]) -> List<Pick> {
  claim @are_picks_of(result, placements)

  placements.sorted_by(placement => placement.id).map(placement => {
    waited = @waited(placement.id)
    Pick {
      party: @tickets[placement.id].party,
      team: placement.team,
      is_flexible: @rules.allows_off_role(waited),
      waited,
    }
  })
}

fn is_placed(placements: [Placement], id: Int) -> Bool {
  placements.any(placement => placement.id == id)
}
