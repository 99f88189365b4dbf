// Finds the match that should be made by trying everything. It shares no code with the library.

import /core/party { Party, PartyId, Player }
import /core/rules { Rules }

pub data Waiter { party: Party, waited: Int }

// Returns the parties of `waiting` that should join `held`, or none if no match can be made.
pub fn best_completion(rules: Rules, held: [Waiter], waiting: [Waiter]) -> Set<PartyId>? {
  chosen = try first_match(rules, held, waiting.sorted_by(waiter => -waiter.waited))
  Set.of(chosen[held.size..].map(waiter => waiter.party.id))
}

// Tries every match that has the longest wait in `rest`, before any that doesn't.
fn first_match(rules: Rules, chosen: [Waiter], rest: [Waiter]) -> List<Waiter>? {
  seats = Int(rules.team_count) * rules.seats_per_role.sum(count => Int(count))
  players = chosen.sum(waiter => waiter.party.players.size)
  if players == seats {
    return if is_match(rules, chosen) { copy chosen } else { none }
  }

  if players > seats or rest.is_empty() { return none }
  first_match(rules, chosen + rest[..1], rest[1..]) else first_match(rules, chosen, rest[1..])
}

fn is_match(rules: Rules, parties: [Waiter]) -> Bool {
  longest = parties.map(waiter => waiter.waited).max() else 0
  steps = longest / Int(rules.gap_interval_ms)
  gap = min(Int(rules.initial_gap) + steps * Int(rules.gap_step), Int(rules.max_gap))
  for a in parties {
    for b in parties {
      if a.party.build != b.party.build or mean(a.party) - mean(b.party) > gap { return false }
    }
  }

  var open = List.filled(rules.team_count, rules.seats_per_role)
  can_seat(rules, parties, 0, 0, edit open)
}

fn mean(party: Party) -> Int {
  party.players.sum(player => Int(player.rating)).floor_div(party.players.size)
}

pub fn may_play(rules: Rules, player: Player, waited: Int, role: Int) -> Bool {
  player.preferred_roles == 0
    or ((player.preferred_roles >> role) & 1) == 1
    or (rules.off_role_after_ms is some(after) and waited >= Int(after))
}

// Seats the first party's players from `nth` on in `team`, and the other parties in any team.
fn can_seat(
  rules: Rules,
  parties: [Waiter],
  nth: Int,
  team: Int,
  edit open: List<List<u8>>,
) -> Bool {
  waiter = parties.first() else return true
  player = waiter.party.players.get(nth) else {
    for next in 0..open.size {
      if can_seat(rules, parties[1..], 0, next, edit open) { return true }
    }

    return false
  }

  for role in 0..rules.seats_per_role.size {
    if open[team][role] == 0 or not may_play(rules, player, waiter.waited, role) { continue }
    open[team][role] -= 1
    if can_seat(rules, parties, nth + 1, team, edit open) { return true }
    open[team][role] += 1
  }

  false
}
