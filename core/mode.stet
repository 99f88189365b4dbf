// The teams and seats that a search has to fill.

import ./fillings { Layout }
import ./rules { max_roles }
import ./subsets { max_members }

// Two teams of up to six are small enough for a table of all that can be filled, so they have
// quicker searches of their own, and are promised a time.
pub type Shape = two_small_teams(Layout) | other

pub type Mode {
  pub readonly team_count: Int,
  // These two are for one team.
  pub readonly seats_per_role: List<Int>,
  pub readonly team_size: Int,
  pub readonly shape: Shape,
} where seats_per_role.size <= max_roles

pub fn Mode.new(team_count: u8, seats_per_role: [u8]) -> Mode {
  seats = seats_per_role.map(count => Int(count))
  team_size = seats.sum()
  is_small = team_count == 2 and team_size <= max_members
  shape: Shape = if is_small { :two_small_teams(Layout.new(seats)) } else { :other }
  Mode { team_count, seats_per_role: seats, team_size, shape }
}

// Returns how many seats of each role the whole match has.
pub fn Mode.pooled_seats(self) -> List<Int> { @seats_per_role.map(count => count * @team_count) }
