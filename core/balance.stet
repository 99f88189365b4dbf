// Evens out the teams of a match. With three teams or more and up to twelve seats, it starts from
// the best seating, which `regroup` finds. Then, in any mode, it trades whole parties between two
// teams at a time.

import ./lead { lead_of }
import ./pick { Pick, settled_lead }
import ./regroup { best_teams, max_regrouped_seats }
import ./rules { Rules }
import ./seating { RoleChoice, off_role_count, role_choices }

// Every trade among this many parties from each of two teams is tried, so the work is exponential
// in it. A team with more parties offers them a hand at a time.
const hand_size = 6

// Only the teams differ.
spec fn has_same_parties(picks: [Pick], earlier: [Pick]) -> Bool {
  picks.size == earlier.size and every at, pick in picks {
    pick.party == earlier[at].party and pick.is_flexible == earlier[at].is_flexible
  }
}

// Roles come before strength: a change helps if it puts fewer players off role, or else the same
// number with closer teams. The teams start within the team limit, and no change takes them outside
// it.
pub fn balance(rules: Rules, edit picks: List<Pick>) {
  claim has_same_parties(picks, old picks)

  max_lead = settled_lead(rules, picks)

  // Trades alone find the best seating of two small teams. With more, they start from the best, and
  // can then only even out the teams in the middle.
  if rules.team_count > 2 and rules.team_count * rules.team_size() <= max_regrouped_seats {
    for at, team in best_teams(rules, picks, max_lead) { picks[at].team = team }
  }

  loop {
    var did_trade = false
    for first in 0..Int(rules.team_count) {
      for second in first + 1..Int(rules.team_count) {
        if trade_once(rules, edit picks, Pair { first, second }, max_lead) { did_trade = true }
      }
    }

    if not did_trade { return }
  }
}

data Pair { first: Int, second: Int }

fn Pair.other(self, team: Int) -> Int {
  if team == @first { @second } else { @first }
}

fn trade_once(rules: Rules, edit picks: List<Pick>, pair: Pair, max_lead: Int?) -> Bool {
  claim has_same_parties(picks, old picks)

  firsts = members(picks, pair.first)
  seconds = members(picks, pair.second)
  for first_hand in firsts.chunks(hand_size) {
    for second_hand in seconds.chunks(hand_size) {
      movers = best_trade(rules, picks, pair, first_hand + second_hand, max_lead)
      for at in movers { picks[at].team = pair.other(picks[at].team) }
      if not movers.is_empty() { return true }
    }
  }

  false
}

// Returns which of the `offered` positions in `picks` should change sides. That may be none.
fn best_trade(
  rules: Rules,
  picks: [Pick],
  pair: Pair,
  offered: [Int],
  max_lead: Int?,
) -> List<Int> {
  strengths = offered.map(at => picks[at].party.total_strength(rules.premade_bonus))
  lead = total_strength(rules, picks, pair.first) - total_strength(rules, picks, pair.second)
  var best = List<Int>(), best_difference = lead.abs()
  var best_off_role = off_role_after(rules, picks, pair, []) else panic("the teams fit already")

  var movers = List<Int>()
  for subset in 1..(1 << offered.size) {
    movers.clear()
    var players_moved = 0, strength_moved = 0  // From the first team to the second, net.
    for bit, at in offered {
      if ((subset >> bit) & 1) == 0 { continue }
      direction = if picks[at].team == pair.first { 1 } else { -1 }
      players_moved += direction * picks[at].party.players.size
      strength_moved += direction * strengths[bit]
      movers.push(at)
    }

    difference = (lead - 2 * strength_moved).abs()
    if players_moved != 0 or (best_off_role == 0 and difference >= best_difference) { continue }
    off_role = off_role_after(rules, picks, pair, movers) else continue
    if (off_role, difference) >= (best_off_role, best_difference) { continue }
    if max_lead is some(most) and lead_of(totals_after(rules, picks, pair, movers)) > most {
      continue
    }

    (best, best_off_role, best_difference) = (movers, off_role, difference)
  }

  best
}

// Counts the two teams' off-role players once `movers` change sides, or returns none if a team
// couldn't fill its roles.
fn off_role_after(rules: Rules, picks: [Pick], pair: Pair, movers: [Int]) -> Int? {
  var count = 0
  for team in [pair.first, pair.second] {
    var choices = List<RoleChoice>()
    for at, pick in picks {
      new_team = if movers.has(at) { pair.other(pick.team) } else { pick.team }
      if new_team == team {
        choices.append(role_choices(pick.party.players, pick.is_flexible))
      }
    }

    count += try off_role_count(rules.seats_per_role, choices)
  }

  count
}

// Returns every team's total strength once `movers` change sides.
fn totals_after(rules: Rules, picks: [Pick], pair: Pair, movers: [Int]) -> List<Int> {
  var totals = List.filled(rules.team_count, 0)
  for at, pick in picks {
    team = if movers.has(at) { pair.other(pick.team) } else { pick.team }
    totals[team] += pick.party.total_strength(rules.premade_bonus)
  }

  totals
}

fn members(picks: [Pick], team: Int) -> List<Int> {
  List.filled_by(picks.size, at => at).filter(at => picks[at].team == team)
}

fn total_strength(rules: Rules, picks: [Pick], team: Int) -> Int {
  picks.sum(pick => if pick.team == team {
    pick.party.total_strength(rules.premade_bonus)
  } else {
    0
  })
}
