// Tells whether players can all have roles, for a caller that needn't know which.

import ./party { RoleSet, only }
import ./seating { Seating }

pub type Roster = counted(Slack) | seated(Seating)

pub fn Roster.new(seats_per_role: [Int]) -> Roster {
  if seats_per_role.size > max_counted_roles or seats_per_role.sum() >= 1 << digit_count {
    return :seated(Seating.new(seats_per_role))
  }

  var slack = Slack {}
  for role, seats in seats_per_role {
    for _ in 0..seats { slack.raise(sets_including(only(role))) }
  }

  :counted(slack)
}

// Returns false, and adds nobody, unless there's room for one more player in one of these roles.
pub inline fn Roster.add(edit self, allowed: RoleSet) -> Bool {
  match edit self {
    :counted(slack) => slack.add(allowed)
    :seated(seating) => seating.add(allowed)
  }
}

// Takes out the last `count` players to be added.
pub fn Roster.remove_latest(edit self, count: Int) {
  match edit self {
    :counted(slack) => for _ in 0..count {
      slack.raise(slack.added.pop() else panic("that many were added"))
    }
    :seated(seating) => seating.remove_latest(count)
  }
}

const max_counted_roles = 6
const set_count = 1 << max_counted_roles
const digit_count = 4

// Bit n stands for the RoleSet n.
type Sets = u64

const including: List<Sets> = List.filled_by(set_count, roles => {
  var sets: Sets = 0
  for other in 0..set_count {
    if (other & roles) == roles { sets |= u64(1) << other }
  }

  sets
})

// The higher roles have no seats, so they make no difference.
fn sets_including(roles: RoleSet) -> Sets { including[Int(roles % set_count)] }

// By Hall's theorem, players fit unless those who are confined to some set of roles outnumber its
// seats. With few roles, counting each set's spare seats is far quicker than seating anyone.
pub type Slack {
  // `digits[d]` has the sets whose count has binary digit d, so one subtraction serves them all.
  digits: [Sets; digit_count] = [0; digit_count],
  // The sets that each player is confined to.
  added: List<Sets> = [],
}

inline fn Slack.add(edit self, allowed: RoleSet) -> Bool {
  var borrow = sets_including(allowed), with_spare: Sets = 0
  for digit in @digits { with_spare |= digit }
  if (borrow & ~with_spare) != 0 { return false }

  @added.push(borrow)
  for edit digit in @digits {
    digit ^= borrow
    borrow &= digit
  }

  true
}

fn Slack.raise(edit self, sets: Sets) {
  var carry = sets
  for edit digit in @digits {
    digit ^= carry
    carry &= ~digit
  }
}
