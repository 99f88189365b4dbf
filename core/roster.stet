// Tells whether players can all have roles, for a caller that needn't know which.

import ./party { RoleSet, only }
import ./seating { Seating }
import ./subsets { Subsets, including, max_members, subset_count }

pub type Roster = counted(Slack) | seated(Seating)

pub fn Roster.new(seats_per_role: [Int]) -> Roster {
  if seats_per_role.size > max_members or seats_per_role.sum() >= 1 << digit_count {
    return :seated(Seating.new(seats_per_role))
  }

  var slack = Slack {}
  for role, seats in seats_per_role {
    for _ in 0..seats { slack.raise(sets_including(only(role))) }
  }

  :counted(slack)
}

// Returns false, and adds nobody, unless there's room for one more player in one of these roles.
pub inline fn Roster.add(edit self, allowed: RoleSet) -> Bool {
  match edit self {
    :counted(slack) => slack.add(allowed)
    :seated(seating) => seating.add(allowed)
  }
}

// Takes out the last `count` players to be added.
pub fn Roster.remove_latest(edit self, count: Int) {
  match edit self {
    :counted(slack) => for _ in 0..count {
      slack.raise(slack.added.pop() else panic("that many were added"))
    }
    :seated(seating) => seating.remove_latest(count)
  }
}

const digit_count = 4

// The higher roles have no seats, so they make no difference.
fn sets_including(roles: RoleSet) -> Subsets { including[Int(roles % subset_count)] }

// By Hall's theorem, players fit unless those who are confined to some set of roles outnumber its
// seats. With few roles, counting each set's spare seats is far quicker than seating anyone.
pub type Slack {
  // `digits[d]` has the sets whose count has binary digit d, so one subtraction serves them all.
  digits: [Subsets; digit_count] = [0; digit_count],
  // The sets that each player is confined to.
  added: List<Subsets> = [],
}

inline fn Slack.add(edit self, allowed: RoleSet) -> Bool {
  var borrow = sets_including(allowed), with_spare: Subsets = 0
  for digit in @digits { with_spare |= digit }
  if (borrow & ~with_spare) != 0 { return false }

  @added.push(borrow)
  for edit digit in @digits {
    digit ^= borrow
    borrow &= digit
  }

  true
}

fn Slack.raise(edit self, sets: Subsets) {
  var carry = sets
  for edit digit in @digits {
    digit ^= carry
    carry &= ~digit
  }
}
