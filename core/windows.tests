import random
import ./candidate { borrow_each }

// Tries each floor in turn.
fn fits_one_by_one(
  layout: Layout,
  parties: [read Candidate],
  gap: Int,
  low: Int,
  high: Int,
) -> Bool {
  for floor in low..=high {
    var fillings = Fillings.new(layout)
    fillings.insist_on(layout.ways(parties[0].roles))
    for party in parties[1..] {
      if floor <= party.rating <= floor + gap { _ = fillings.offer(layout.ways(party.roles)) }
    }

    if fillings.has(layout.whole_team(), layout.whole_team()) { return true }
  }

  false
}

test "one pass finds a window that fits exactly when trying each of them does" (seed: u64) {
  var rng = random.new(seed)
  seats = List.filled_by(1 + rng.below(3), _ => 1 + rng.below(2))
  layout = Layout.new(seats)
  roles = List.filled_by(1 + rng.below(24), _ => {
    List.filled_by(1 + rng.below(3), _ => u64(1 + rng.below((1 << seats.size) - 1)))
  })

  candidates = List.filled_by(roles.size, id => Candidate.new(id, roles[id], rng.below(16) - 4))
  parties = borrow_each(candidates)
  for gap in 0..10 {
    (low, high) = (0, rng.below(gap + 1))
    expect fits_some_window(layout, parties[..1], parties[1..], gap, low, high)
      == fits_one_by_one(layout, parties, gap, low, high)
  }
}
