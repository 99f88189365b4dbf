// Gives players roles. This is bipartite matching: a newcomer can take a full role if one of its
// holders is able to move to another.

import ./party { Player, RoleSet, any_role, has_role, only }
import ./rules { Role }

data Holder { allowed: RoleSet, role: Role }

pub type Seating {
  open: List<Int>,
  holders: List<Holder> = [],
  // The full roles that are known to have no holder who could move to an open seat.
  stuck: RoleSet = 0,
}
  claim every holder in @holders { has_role(holder.allowed, holder.role) }

// Starts with `open[role]` empty seats for each role.
pub fn Seating.new(take open: List<Int>) -> Seating { Seating { open } }

pub spec fn Seating.size(self) -> Int { @holders.size }

// The roles that each seated player may take, in the order that they were added.
spec fn Seating.allowances(self) -> [RoleSet] { @holders.map(holder => holder.allowed) }

// Seats one more player in one of `allowed`, or returns false if no shuffle would make room.
// Earlier players may change roles, but never lose their seats.
pub fn Seating.add(edit self, allowed: RoleSet) -> Bool {
  claim @size() == (old self).size() + if result { 1 } else { 0 }
  claim @allowances()
    == if result { (old self).allowances() + [allowed] } else { (old self).allowances() }

  if (allowed & ~@stuck) == 0 { return false }
  role = @take_seat(allowed) else return false
  @holders.push(Holder { allowed, role })
  @stuck = 0
  true
}

fn Seating.take_seat(edit self, allowed: RoleSet) -> Role? {
  claim @allowances() == (old self).allowances()
  claim if result is some(taken) { has_role(allowed, taken) }

  for role in 0..@open.size {
    if has_role(allowed, role) and @open[role] > 0 {
      @open[role] -= 1
      return role
    }
  }

  for role in 0..@open.size {
    if not has_role(allowed & ~@stuck, role) { continue }
    @stuck |= only(role)
    for at in 0..@holders.size {
      if @holders[at].role == role and @take_seat(@holders[at].allowed) is some(other) {
        @holders[at].role = other
        return role
      }
    }
  }

  none
}

// Frees the seats of the last `count` players to be added.
pub fn Seating.remove_latest(edit self, count: Int) {
  for _ in 0..count {
    holder = @holders.pop() else panic("that many were added")
    @open[holder.role] += 1
    @stuck = 0
  }
}

pub fn Seating.is_full(self) -> Bool { @open.all(seats => seats == 0) }

// Returns the role of each player who was seated, in the order that they were added.
pub fn Seating.roles(self) -> List<Role> { @holders.map(holder => holder.role) }

// The roles that a player wants, and whether they have waited long enough to be given another.
pub data RoleChoice { wanted: RoleSet, is_flexible: Bool }

pub fn RoleChoice.allowed(self) -> RoleSet {
  if @is_flexible { any_role } else { @wanted }
}

pub fn role_choices(players: [Player], is_flexible: Bool) -> List<RoleChoice> {
  players.map(player => RoleChoice { wanted: player.wanted_roles(), is_flexible })
}

// The nth player to be seated was `choices[order[nth]]`, and is held to that choice.
spec fn Seating.follows(self, choices: [RoleChoice], order: [Int]) -> Bool {
  order.size == @holders.size and every nth, at in order {
    0 <= at < choices.size and (choices[at].is_flexible or @allowances()[nth] == choices[at].wanted)
  }
}

// Returns a role for each of these teammates, with as few as possible off their wanted roles, or
// none if they don't fit in one team.
pub fn assign_roles(seats_per_role: [u8], choices: [RoleChoice]) -> List<Role>? {
  claim if result is some(given) {
    given.size == choices.size
      and every at, choice in choices { choice.is_flexible or has_role(choice.wanted, given[at]) }
  }

  var seating = Seating.new(seats_per_role.map(seats => Int(seats)))
  var order = List<Int>(), off_role = List<Int>()

  for at, choice in choices {
    invariant seating.follows(choices, order)

    if choice.is_flexible { continue }
    if not seating.add(choice.wanted) { return none }
    order.push(at)
  }

  for at, choice in choices {
    invariant seating.follows(choices, order)
    invariant every done in 0..choices.size { choices[done].is_flexible or order.has(done) }
    invariant every left in off_role { 0 <= left < choices.size and choices[left].is_flexible }

    if not choice.is_flexible { continue }
    if seating.add(choice.wanted) { order.push(at) } else { off_role.push(at) }
  }

  // These come last, so that they take only the seats that nobody could be found for.
  for at in off_role {
    if not seating.add(any_role) { return none }
    order.push(at)
  }

  var roles = List<Role>.filled(choices.size, 0)
  for nth, role in seating.roles() {
    invariant every done in order[..nth] {
      choices[done].is_flexible or has_role(choices[done].wanted, roles[done])
    }

    roles[order[nth]] = role
  }

  roles
}

// Counts the players who wouldn't get a role that they want, or returns none if they don't fit.
pub fn off_role_count(seats_per_role: [u8], choices: [RoleChoice]) -> Int? {
  var count = 0
  for at, role in try assign_roles(seats_per_role, choices) {
    if not has_role(choices[at].wanted, role) { count += 1 }
  }

  count
}
