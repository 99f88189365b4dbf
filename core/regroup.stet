// Finds the best seating of a small match by trying them all. With three teams or more, that may
// take a change to several at once, which no trade between two would lead to.

import ./lead { lead_of }
import ./pick { Pick }
import ./rules { Rules }
import ./seating { off_role_count, role_choices }

// Twelve players can be seated in at most 15,400 ways, which is as four teams of three.
pub const max_regrouped_seats = 12

// Bit n stands for `picks[n]`.
type Members = Int

data Team { members: Members, off_role: Int, strength: Int }

// Returns a team for each pick, with the fewest players off role and then the smallest gap, of all
// the seatings in which no team's total strength is more than `max_lead` above another's.
pub fn best_teams(rules: Rules, picks: [Pick], max_lead: Int?) -> List<Int> {
  require picks.size <= max_regrouped_seats

  everyone = (1 << picks.size) - 1
  var search = Regrouping { max_lead, led_by: List.filled(picks.size, List<Team>()) }
  for members in 1..=everyone {
    team = team_of(rules, picks, members) else continue
    search.led_by[members.trailing_zeros()].push(team)
  }

  search.seat(everyone)
  List.filled_by(picks.size, at => {
    search.best.find_where(team => has(team.members, at)) else panic("the picks fit already")
  })
}

// Returns none unless these picks fill one team exactly.
fn team_of(rules: Rules, picks: [Pick], members: Members) -> Team? {
  var size = 0
  for at, pick in picks {
    if has(members, at) { size += pick.party.players.size }
  }

  if size != rules.team_size() { return none }
  positions = List.filled_by(picks.size, at => at).filter(at => has(members, at))
  choices = positions.flat_map(at => role_choices(picks[at].party.players, picks[at].is_flexible))
  Team {
    members,
    off_role: try off_role_count(rules.seats_per_role, choices),
    strength: positions.sum(at => picks[at].party.total_strength(rules.premade_bonus)),
  }
}

fn has(members: Members, at: Int) -> Bool { ((members >> at) & 1) == 1 }

type Regrouping {
  max_lead: Int?,
  // Every possible team, under the first of its picks.
  led_by: List<List<Team>>,
  // The teams so far, and the strength of each.
  chosen: List<Team> = [],
  totals: List<Int> = [],
  best: List<Team> = [],
  best_score: (Int, Int)? = none,
}

// Tries each way to complete `chosen` with those who are `left`.
fn Regrouping.seat(edit self, left: Members) {
  // Neither of these can shrink as teams are added.
  off_role = @chosen.sum(team => team.off_role)
  lead = lead_of(@totals)
  if @max_lead is some(most) and lead > most { return }
  if @best_score is some(score) and (off_role, lead) >= score { return }

  if left == 0 {
    (@best, @best_score) = (@chosen, (off_role, lead))
    return
  }

  first = left.trailing_zeros()
  for nth in 0..@led_by[first].size {
    team = @led_by[first][nth]
    if (team.members & ~left) != 0 { continue }
    @chosen.push(team)
    @totals.push(team.strength)
    @seat(left & ~team.members)
    _ = @chosen.pop()
    _ = @totals.pop()
  }
}
