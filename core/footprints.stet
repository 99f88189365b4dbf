// Lists the ways that a party could sit in a team. A footprint says how many seats of each role the
// party takes, and not who takes which, since that makes no difference to the other parties.
//
// Finding one takes at most two matchings for each role, so a limit on how many are tried also
// limits the work.

import ./party { RoleSet, has_role }
import ./seating { Seating }

pub type Footprints {
  open: [Int],
  players: [RoleSet],
  // The latest footprint, which is empty before the first.
  taken: List<Int> = [],
}

// The team has `open[role]` seats left of each role, and each player may take the roles given.
pub fn Footprints.new(open: [Int], players: [RoleSet]) -> Footprints {
  Footprints { open, players }
}

// They come in descending order. If the players can fill the seats taken so far, and would all fit
// in those and the later roles' seats, then one matching does both, so no step is ever undone.
// `next` is inline, since backtracking spends much of its time here.
pub Footprints is Iterator {
  inline fn next(edit self) -> List<Int>? {
    if not @taken.is_empty() and not @give_up_a_seat() { return none }

    for role in @taken.size..@open.size {
      seated = @taken.sum()
      willing = @players.count(allowed => has_role(allowed, role))
      @taken.push(min(@open[role], min(willing, @players.size - seated)))
      if @taken[role] > 0 { @taken[role] = @most_seated(copy @taken) - seated }
    }

    if @taken.sum() == @players.size { @taken } else { none }
  }
}

// Finds the last role in which the party could do with one seat fewer, and forgets the later ones.
fn Footprints.give_up_a_seat(edit self) -> Bool {
  for role in reverse 0..@taken.size {
    if @taken[role] == 0 { continue }
    var seats = List.filled_by(@open.size, at => if at <= role { @taken[at] } else { @open[at] })
    seats[role] -= 1
    if @most_seated(seats) == @players.size {
      @taken.truncate(role + 1)
      @taken[role] -= 1
      return true
    }
  }

  false
}

fn Footprints.most_seated(self, take seats: List<Int>) -> Int {
  var seating = Seating.new(seats), count = 0
  for allowed in @players {
    if seating.add(allowed) { count += 1 }
  }

  count
}
