// Chooses who plays. Of all the matches that the rules allow, it takes the one with the longest
// wait, and among those the one with the next longest, and so on.

import ./packing { Entrant, LimitReached, Placement, pack }
import ./party { Party, RoleSet }
import ./queue { Ticket }
import ./rules { Millis, Rules, elapsed }
import ./seating { role_choices }

// A party that was chosen, with a team that has room for it.
pub data Pick {
  party: Party,
  team: Int,
  // Whether it has waited long enough for its players to be given any role.
  is_flexible: Bool,
}

// Forms matches until no other is possible. Equal waits are taken in the order given.
// A search that reaches its limit is treated as finding nothing, and is counted in `abandoned`.
pub fn find_matches(
  rules: Rules,
  waiting: [Ticket],
  now: Millis,
  edit abandoned: u64,
) -> List<List<Pick>> {
  var selector = Selector.new(rules, waiting, now)
  var matches = List<List<Pick>>(), order = selector.longest_wait_first(from: 0)
  while selector.choose([], order) is some(placements) {
    matches.push(selector.picks(placements))

    // Those who were passed over fit in no match, and fewer parties won't change that.
    first = order.find_where(id => is_placed(placements, id)) else panic("a match isn't empty")
    order = order[first..].filter(id => not is_placed(placements, id))
  }

  abandoned += selector.abandoned
  matches
}

// Completes a match around the parties that are `held` in it. The result is the whole match, and
// has to meet the same standards as a new one.
pub fn find_replacements(
  rules: Rules,
  held: [Ticket],
  waiting: [Ticket],
  now: Millis,
  edit abandoned: u64,
) -> List<Pick>? {
  tickets = held + waiting
  var selector = Selector.new(rules, tickets, now)
  order = selector.longest_wait_first(from: held.size)
  placements = selector.choose(List.filled_by(held.size, id => id), order)
  abandoned += selector.abandoned
  selector.picks(try placements)
}

// A ticket, with what the search needs to know of it at this moment.
type Candidate {
  party: read Party,
  waited: Millis,
  rating: Int,
  is_flexible: Bool,
  roles: List<RoleSet>,
}

// An id here is a position in `candidates`.
type Selector { rules: read Rules, candidates: List<Candidate>, abandoned: u64 = 0 }

fn Selector.new(rules: Rules, tickets: [Ticket], now: Millis) -> Selector {
  var candidates = List<Candidate>()
  for ticket in tickets {
    party = ticket.party
    waited = elapsed(ticket.since, now)
    is_flexible = rules.allows_off_role(waited)
    roles = role_choices(party.players, is_flexible).map(choice => choice.allowed())
    candidates.push(Candidate { party, waited, rating: party.rating(), is_flexible, roles })
  }

  Selector { rules, candidates }
}

fn Selector.longest_wait_first(self, from: Int) -> List<Int> {
  var ids = List.filled_by(@candidates.size - from, nth => from + nth)
  ids.sort_with((a, b) => @candidates[a].waited > @candidates[b].waited)
  ids
}

// Goes down `order`, and adds each party to `chosen` if the later ones could still complete a
// match.
fn Selector.choose(edit self, take chosen: List<Int>, order: [Int]) -> List<Placement>? {
  var plan = List<Placement>()
  for at, id in order {
    chosen.push(id)
    if not is_placed(plan, id) {
      plan = @complete(chosen, order[at + 1..]) else {
        _ = chosen.pop()
        continue
      }
    }

    if plan.size == chosen.size { return plan }
  }

  none
}

// Finds any match that has all of `required`, and takes the rest from `others`. The gap is the one
// that the longest wait in `required` allows, so nobody in `others` should have waited longer.
fn Selector.complete(edit self, required: [Int], others: [Int]) -> List<Placement>? {
  longest = required.max_by(id => @candidates[id].waited) else panic("somebody is required")
  build = @candidates[longest].party.build
  gap = @rules.allowed_gap(@candidates[longest].waited)
  (weakest, strongest) = @rating_range(required)
  if strongest - weakest > gap or required.any(id => @candidates[id].party.build != build) {
    return none
  }

  same_build = others.filter(id => @candidates[id].party.build == build)
  @pack_within_gap(required, same_build, gap, strongest - gap, weakest)
}

// A match's ratings all lie in `floor..=floor + gap`, for some floor in `low..=high`. This first
// tries all of those floors at once, and only splits them up if that gives too wide a match.
fn Selector.pack_within_gap(
  edit self,
  required: [Int],
  others: [Int],
  gap: Int,
  low: Int,
  high: Int,
) -> List<Placement>? {
  near = others.filter(id => low <= @candidates[id].rating <= high + gap)
  found = pack(
    @rules.team_count,
    @rules.seats_per_role,
    @entrants(required),
    @entrants(near),
    @search_limit(),
  ) catch LimitReached(_) {
    @abandoned += 1
    return none
  }

  placements = try found
  (weakest, strongest) = @rating_range(placements.map(placement => placement.id))
  if strongest - weakest <= gap { return placements }

  middle = (low + high).floor_div(2)
  @pack_within_gap(required, near, gap, low, middle)
    else @pack_within_gap(required, near, gap, middle + 1, high)
}

// One hard search means that there are more to come, so each halves the limit for the rest of the
// call. A state for each seat is still enough for a search that takes few wrong turns.
fn Selector.search_limit(self) -> Int {
  full = Int(@rules.search_limit)
  least = min(Int(@rules.team_count) * @rules.team_size(), full)
  max(full >> min(@abandoned, 32), least)
}

fn Selector.rating_range(self, ids: [Int]) -> (Int, Int) {
  var weakest = @candidates[ids[0]].rating, strongest = weakest
  for id in ids {
    weakest = min(weakest, @candidates[id].rating)
    strongest = max(strongest, @candidates[id].rating)
  }

  (weakest, strongest)
}

fn Selector.entrants(self, ids: [Int]) -> List<Entrant> {
  ids.map(id => Entrant { id, roles: @candidates[id].roles })
}

fn Selector.picks(self, placements: [Placement]) -> List<Pick> {
  placements.sorted_by(placement => placement.id).map(placement => {
    candidate = @candidates[placement.id]
    Pick { party: candidate.party, team: placement.team, is_flexible: candidate.is_flexible }
  })
}

fn is_placed(placements: [Placement], id: Int) -> Bool {
  placements.any(placement => placement.id == id)
}
