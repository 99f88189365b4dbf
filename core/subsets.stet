// Up to six things, such as seats or roles, have at most 64 subsets. So any collection of those
// fits in one word, and a single operation serves them all.

pub const max_members = 6
pub const subset_count = 1 << max_members

// Bit n stands for the nth thing.
pub type Subset = Int where 0 <= it < subset_count

// Bit n stands for the Subset n.
pub type Subsets = u64

// For each subset, all those that have none of its members.
pub const apart_from: List<Subsets> = List.filled_by(subset_count, members => {
  var sets: Subsets = 0
  for other in 0..subset_count {
    if (other & members) == 0 { sets |= u64(1) << other }
  }

  sets
})

// For each subset, all those that have every one of its members.
pub const including: List<Subsets> =
  List.filled_by(subset_count, members => with_members(u64.max_value(), members))

// Adds `members` to each of these sets that has none of them, and drops the others.
pub fn with_members(sets: Subsets, members: Subset) -> Subsets {
  (sets & apart_from[members]) << members
}

// Returns what each of these sets that's within `whole` leaves of it.
pub fn remainders(sets: Subsets, whole: Subset) -> Subsets {
  outside = subset_count - 1 - whole
  (sets & apart_from[outside]).reverse_bits() >> outside
}
