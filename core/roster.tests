import random

test "a roster has room exactly when a seating has, as players come and go" (seed: u64) {
  var rng = random.new(seed)
  seats = List.filled_by(1 + rng.below(7), _ => rng.below(6))
  var roster = Roster.new(seats), seating = Seating.new(seats), size = 0
  for _ in 0..100 {
    if rng.below(8) == 0 {
      count = rng.below(size + 1)
      roster.remove_latest(count)
      seating.remove_latest(count)
      size -= count
    }

    allowed = u64(rng.below(256) & rng.below(256))
    has_room = seating.add(allowed)
    expect roster.add(allowed) == has_room
    size += Int(has_room)
  }
}
