// Finds the match that should be made by trying everything. It shares no code with the library.

import /core/party { Party, PartyId, Player }
import /core/rules { Rules }

pub data Waiter { party: Party, waited: Int }

// Returns the parties of `waiting` that should join `held`, or none if no match can be made.
pub fn best_completion(rules: Rules, held: [Waiter], waiting: [Waiter]) -> Set<PartyId>? {
  chosen = try first_match(rules, held, waiting.sorted_by(waiter => -waiter.waited))
  Set.of(chosen[held.size..].map(waiter => waiter.party.id))
}

// Tries every match that has the longest wait in `rest`, before any that doesn't.
fn first_match(rules: Rules, chosen: [Waiter], rest: [Waiter]) -> List<Waiter>? {
  seats = Int(rules.team_count) * rules.seats_per_role.sum(count => Int(count))
  players = chosen.sum(waiter => waiter.party.players.size)
  if players > seats or players + rest.sum(waiter => waiter.party.players.size) < seats {
    return none
  }

  if players == seats {
    is_match = are_close(rules, chosen, chosen) and can_split(rules, [], chosen)
    return if is_match { copy chosen } else { none }
  }

  // This only saves time. More parties can't mend a gap or a role that's already too full.
  if not are_close(rules, chosen, chosen + rest) or not fit_one_big_team(rules, chosen) {
    return none
  }

  first_match(rules, chosen + rest[..1], rest[1..]) else first_match(rules, chosen, rest[1..])
}

// Returns whether the parties are on one build, and within the gap of the longest of `waits`.
fn are_close(rules: Rules, parties: [Waiter], waits: [Waiter]) -> Bool {
  longest = waits.map(waiter => waiter.waited).max() else 0
  steps = longest / Int(rules.gap_interval_ms)
  gap = min(Int(rules.initial_gap) + steps * Int(rules.gap_step), Int(rules.max_gap))
  ratings = parties.map(waiter => mean(waiter.party))
  parties.all(waiter => waiter.party.build == parties[0].party.build)
    and ratings.all(a => ratings.all(b => a - b <= gap))
}

fn fit_one_big_team(rules: Rules, parties: [Waiter]) -> Bool {
  seats_per_role = rules.seats_per_role.map(seats => seats * rules.team_count)
  have_roles(Rules { ..rules, seats_per_role }, parties)
}

fn mean(party: Party) -> Int {
  party.players.sum(player => Int(player.rating)).floor_div(party.players.size)
}

pub fn prefers(player: Player, role: Int) -> Bool {
  player.preferred_roles == 0 or ((player.preferred_roles >> role) & 1) == 1
}

pub fn may_go_off_role(rules: Rules, waited: Int) -> Bool {
  rules.off_role_after_ms is some(after) and waited >= Int(after)
}

// Returns the fewest players off role that two teams of these parties could have, in a match with
// the `others`, and then the least difference between their total strengths.
pub fn best_balance(rules: Rules, parties: [Waiter], others: [List<Waiter>]) -> (Int, Int)? {
  scores = splits(rules, parties).filter_map(split => {
    if not are_within_limit(rules, others + [split.team, split.rest]) { return none }
    off_role = (try fewest_off_role(rules, split.team)) + (try fewest_off_role(rules, split.rest))
    (off_role, (total_strength(rules, split.team) - total_strength(rules, split.rest)).abs())
  })

  scores.min()
}

// Returns the fewest players off role in any seating within the limit that has these `teams`, and
// then the least difference between its strongest team's total and its weakest's.
pub fn best_seating(rules: Rules, teams: [List<Waiter>], parties: [Waiter]) -> (Int, Int)? {
  if parties.is_empty() {
    return if are_within_limit(rules, teams) { (0, team_gap(rules, teams)) } else { none }
  }

  scores = splits(rules, parties).filter_map(split => {
    off_role = try fewest_off_role(rules, split.team)
    (others_off_role, gap) = try best_seating(rules, teams + [split.team], split.rest)
    (off_role + others_off_role, gap)
  })

  scores.min()
}

pub fn team_gap(rules: Rules, teams: [List<Waiter>]) -> Int {
  totals = teams.map(team => total_strength(rules, team)).sorted()
  totals[totals.size - 1] - totals[0]
}

pub fn total_strength(rules: Rules, team: [Waiter]) -> Int {
  team.sum(waiter => waiter.party.players.sum(player => {
    mates = waiter.party.players.count(other => other.id != player.id)
    Int(player.rating) + mates * Int(rules.premade_bonus)
  }))
}

// Returns whether these full teams are no further apart than their longest wait allows.
pub fn are_within_limit(rules: Rules, teams: [List<Waiter>]) -> Bool {
  limit = rules.team_limit else return true
  longest = teams.flat_map(team => team.map(waiter => waiter.waited)).max() else 0
  steps = longest / Int(rules.gap_interval_ms)
  points = min(Int(limit.initial) + steps * Int(limit.step), Int(limit.max))
  totals = teams.map(team => total_strength(rules, team))
  totals.all(a => totals.all(b => a - b <= points * rules.seats_per_role.sum()))
}

// Returns whether these parties divide into full teams that each fill their roles, and that make a
// match with `teams`.
fn can_split(rules: Rules, teams: [List<Waiter>], parties: [Waiter]) -> Bool {
  if parties.is_empty() { return are_within_limit(rules, teams) }
  splits(rules, parties).any(split => {
    have_roles(rules, split.team) and can_split(rules, teams + [split.team], split.rest)
  })
}

data Split { team: List<Waiter> = [], rest: List<Waiter> = [] }

// Lists every full team that has the first of these parties.
fn splits(rules: Rules, parties: [Waiter]) -> List<Split> {
  var found = List<Split>()
  for subset in 1..(1 << parties.size) by 2 {
    var players = 0
    for at, waiter in parties { players += ((subset >> at) & 1) * waiter.party.players.size }
    if players != rules.seats_per_role.sum() { continue }

    var split = Split {}
    for at, waiter in parties {
      if ((subset >> at) & 1) == 1 { split.team.push(waiter) } else { split.rest.push(waiter) }
    }

    found.push(split)
  }

  found
}

// Returns how many of these teammates have to go without a role that they prefer, or none if that
// includes someone who hasn't waited long enough.
pub fn fewest_off_role(rules: Rules, team: [Waiter]) -> Int? {
  if have_roles(rules, team) { left_over(rules, team) } else { none }
}

// Returns whether each of these teammates who may not go off role can have one that they prefer.
pub fn have_roles(rules: Rules, team: [Waiter]) -> Bool {
  left_over(rules, team.filter(waiter => not may_go_off_role(rules, waiter.waited))) == 0
}

// Counts the players who can't have a role that they prefer. By Hall's theorem, that's the most by
// which those who are confined to some set of roles outnumber its seats.
fn left_over(rules: Rules, team: [Waiter]) -> Int {
  wishes = team.flat_map(waiter => waiter.party.players.map(player => Int(player.preferred_roles)))
  var most = 0
  for roles in 1..(1 << rules.seats_per_role.size) {
    var excess = wishes.count(wish => wish != 0 and (wish | roles) == roles)
    for role, seats in rules.seats_per_role { excess -= ((roles >> role) & 1) * seats }
    most = max(most, excess)
  }

  most
}
