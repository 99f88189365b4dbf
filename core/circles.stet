// Sorts parties into circles. Two are in one circle if they're on one build and within the largest
// gap of each other, or are linked by others who are. So no match has parties from two circles.

import ./queue { Ticket }

// A circle's number is less than the number of parties.
pub type Circle = Int

// Returns each party's circle.
pub fn circles_of(tickets: [Ticket], max_gap: Int) -> List<Circle> {
  places = tickets.map(ticket => (u64(ticket.party.build), ticket.party.rating()))
  in_order = List.filled_by(tickets.size, at => at).sorted_by(at => places[at])

  var circles = List.filled(tickets.size, 0)
  for nth in 1..in_order.size {
    (below, at) = (in_order[nth - 1], in_order[nth])
    is_linked = places[at].0 == places[below].0 and places[at].1 - places[below].1 <= max_gap
    circles[at] = if is_linked { circles[below] } else { nth }
  }

  circles
}
