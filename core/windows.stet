// Tells whether two small teams can be filled by parties whose ratings are close enough. It takes
// one pass, however many windows of ratings there are to try.

import ./candidate { Candidate }
import ./fillings { Fillings, Layout }

// What the parties of up to some rating can fill.
data Ceiling { rating: Int, fillings: Fillings }

// Returns whether all of `required` and some of `optional` fill both teams, if the optional ones
// have to lie in `floor..=floor + gap` for some floor in `low..=high`.
pub fn fits_some_window(
  layout: Layout,
  required: [read Candidate],
  optional: [read Candidate],
  gap: Int,
  low: Int,
  high: Int,
) -> Bool {
  require low <= high <= low + gap

  // Every window has the rating `high`, so it's made of a run above that and a run of the rest.
  room = 2 * layout.team_size - required.sum(party => party.roles.size)
  var in_order =
    optional.filter(party => party.roles.size <= room and low <= party.rating <= high + gap)
  in_order.sort_by_int(party => party.rating)
  middle = in_order.partition_point(party => party.rating <= high)

  var above = Fillings.new(layout)
  var ceilings: List<Ceiling> = [Ceiling { rating: high, fillings: above }]
  for party in in_order[middle..] {
    if above.offer(layout.ways(party.roles)) {
      ceilings.push(Ceiling { rating: party.rating, fillings: above })
    }
  }

  var below = Fillings.new(layout)
  for party in required { below.insist_on(layout.ways(party.roles)) }
  if below.completes(up_to(ceilings, high + gap)) { return true }

  // A lower floor only helps if it lets in a party who fills something new.
  for party in reverse in_order[..middle] {
    if not below.offer(layout.ways(party.roles)) { continue }
    if below.completes(up_to(ceilings, party.rating + gap)) { return true }
  }

  false
}

fn up_to(ceilings: [Ceiling], rating: Int) -> read Fillings {
  ceilings[ceilings.partition_point(ceiling => ceiling.rating <= rating) - 1].fillings
}
