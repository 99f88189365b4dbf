// Works out which seats of two small teams some parties could fill, with no search. A team of up to
// six has at most 64 sets of seats, so every pair of sets has a bit in one small table.

import ./party { RoleSet, only }
import ./subsets {
  Subset, Subsets, apart_from, max_members, remainders, subset_count, with_members,
}

// Bit n stands for a team's nth seat.
pub type SeatSet = Subset

// The sets of seats that a party could take in one team. Bit n stands for the SeatSet n.
pub type Ways = Subsets

// Only the empty set.
pub const nobody: Ways = 1

// The seats of one team of up to six.
pub type Layout {
  pub readonly team_size: Int,
  // Each seat's one role, in ascending order. Those past the team's size have none.
  roles: [RoleSet; max_members],
}

pub fn Layout.new(seats_per_role: [Int]) -> Layout {
  require seats_per_role.sum() <= max_members

  var layout = Layout { team_size: 0, roles: [0; max_members] }
  for role, seats in seats_per_role {
    for _ in 0..seats {
      layout.roles[layout.team_size] = only(role)
      layout.team_size += 1
    }
  }

  layout
}

pub fn Layout.whole_team(self) -> SeatSet { (1 << @team_size) - 1 }

// Returns the ways that these players could sit, along with others who sit in one of `taken`. Each
// may take the roles given.
pub fn Layout.ways(self, players: [RoleSet], taken: Ways = nobody) -> Ways {
  var ways = taken
  for allowed in players {
    var next: Ways = 0
    for seat, role in @roles {
      next |= with_members(ways, 1 << seat) * u64((allowed & role) != 0)
    }

    ways = next
  }

  ways
}

// Returns a set that has `counts[role]` seats of each role. Any other such set would do as well.
pub fn Layout.seats(self, counts: [Int]) -> SeatSet {
  var seats = 0
  for seat, role in @roles[..@team_size] {
    nth = @roles[..seat].count(earlier => earlier == role)
    if nth < counts[role.trailing_zeros()] { seats |= 1 << seat }
  }

  seats
}

pub type Fillings {
  whole_team: SeatSet,
  // For each set of the first team's seats, the sets of the second's that can be filled with it.
  rows: [Ways; subset_count],
  // One more party in any of these ways would fill nothing new. That stays true as parties are
  // added, since their order doesn't matter, so most of a long queue costs next to nothing.
  spent: Ways = 0,
}

// With nobody, only the empty sets are filled.
pub fn Fillings.new(layout: Layout) -> Fillings {
  var rows = [Ways(0); subset_count]
  rows[0] = nobody
  Fillings { whole_team: layout.whole_team(), rows }
}

// Adds a party that has to play.
pub fn Fillings.insist_on(edit self, ways: Ways) {
  earlier = replace(edit @rows, [Ways(0); subset_count])
  var left = ways
  while left != 0 {
    _ = @add_way(earlier, left.trailing_zeros())
    left &= left - 1
  }
}

// Adds a party that may play, and returns whether that fills anything new.
pub fn Fillings.offer(edit self, ways: Ways) -> Bool {
  var left = ways & ~@spent, did_grow = false
  if left == 0 { return false }

  earlier = @rows
  while left != 0 {
    seats = left.trailing_zeros()
    if @add_way(earlier, seats) { did_grow = true } else { @spent |= u64(1) << seats }
    left &= left - 1
  }

  did_grow
}

// Adds all that `earlier` fills with `seats` of either team, and returns whether `earlier` lacks
// any of that.
fn Fillings.add_way(edit self, earlier: [Ways; subset_count], seats: SeatSet) -> Bool {
  var gained: Ways = 0
  free = apart_from[seats]
  for first in 0..=@whole_team {
    var row = (earlier[first] & free) << seats
    if (first & seats) == seats { row |= earlier[first & ~seats] }
    gained |= row & ~earlier[first]
    @rows[first] |= row
  }

  gained != 0
}

// Returns whether the parties can fill just these seats.
pub fn Fillings.has(self, first: SeatSet, second: SeatSet) -> Bool {
  ((@rows[first] >> second) & 1) == 1
}

// Returns whether they can, along with one more party that has to play.
pub fn Fillings.has_with(self, ways: Ways, first: SeatSet, second: SeatSet) -> Bool {
  // The teams are alike, so each row is also a column.
  @has_in_second(ways, first, second) or @has_in_second(ways, second, first)
}

fn Fillings.has_in_second(self, ways: Ways, first: SeatSet, second: SeatSet) -> Bool {
  (@rows[first] & remainders(ways, second)) != 0
}

// Returns whether these parties and the `others` can fill both teams between them.
pub fn Fillings.completes(self, others: Fillings) -> Bool {
  for first in 0..=@whole_team {
    if others.has_in_second(@rows[first], @whole_team & ~first, @whole_team) { return true }
  }

  false
}
