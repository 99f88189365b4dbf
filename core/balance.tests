import random
import ./party { RoleSet }
import ./samples { healer, limited_rules_for, party_of, rules_for, tank }

fn pick(team: Int, rating: Int, roles: [RoleSet] = [0], is_flexible: Bool = false) -> Pick {
  Pick { party: party_of(1, rating, roles), team, is_flexible, waited: 0 }
}

fn balanced_totals(rules: Rules, take picks: List<Pick>) -> List<Int> {
  balance(rules, edit picks)
  List.filled_by(rules.team_count, team => total_strength(rules, picks, team)).sorted()
}

test "the strongest player is paired with the weakest" {
  picks = [pick(0, 10), pick(0, 20), pick(1, 30), pick(1, 40), pick(2, 50), pick(2, 60)]
  expect balanced_totals(rules_for(2, [2]), picks[..4]) == [50, 50]
  expect balanced_totals(rules_for(3, [2]), picks) == [70, 70, 70]
}

test "a party isn't split to even the teams" {
  picks = [pick(0, 40, [0, 0]), pick(1, 10), pick(1, 10)]
  expect balanced_totals(rules_for(2, [2]), picks) == [20, 80]
}

test "nobody is put off role to even the teams" {
  is_flexible = each(false, true)
  picks = [(0, 10, tank), (0, 35, healer), (1, 50, tank), (1, 25, healer)].map(
    ((team, rating, role)) => pick(team, rating, [role], is_flexible)
  )

  expect balanced_totals(rules_for(2, [1, 1]), picks) == [45, 75]
}

// Trading would put the first two teams on role, at 2960 and 3040, but 140 behind the third.
test "two teams don't trade their way out of a third one's reach" {
  picks = [(0, 1540, tank), (0, 1460, tank), (1, 1500, healer), (1, 1500, healer)].map(
    ((team, rating, role)) => pick(team, rating, [role], is_flexible: true)
  )

  with_third = picks + [pick(2, 1550, [tank, healer])]
  expect balanced_totals(rules_for(3, [1, 1]), with_third) == [2960, 3040, 3100]
  expect balanced_totals(limited_rules_for(3, [1, 1]), with_third) == [3000, 3000, 3100]
}

test "teams of more than one hand are evened too" {
  picks = List.filled_by(32, at => pick(at / 16, at))
  expect balanced_totals(rules_for(2, [16]), picks) == [248, 248]
}

// Returns the players off role and the difference between the teams, if both teams are whole.
fn score(rules: Rules, picks: [Pick]) -> (Int, Int)? {
  var off_role = 0, totals = [0, 0]
  for team in 0..2 {
    side = picks.filter(each_pick => each_pick.team == team)
    choices = side.flat_map(member => role_choices(member.party.players, member.is_flexible))
    if choices.size != rules.team_size() { return none }
    off_role += try off_role_count(rules.seats_per_role, choices)
    totals[team] = side.sum(member => member.party.total_rating())
  }

  (off_role, (totals[0] - totals[1]).abs())
}

test "no split of two teams of six beats the one that's found" (seed: u64) {
  rules = rules_for(2, [2, 2, 2])
  var rng = random.new(seed), picks = List<Pick>(), seat = 0
  while seat < 12 {
    size = min(if rng.below(4) == 0 { 2 } else { 1 }, 6 - seat % 6)
    is_flexible = rng.below(2) == 0
    roles = List.filled_by(size, at => {
      u64((1 << rng.below(3)) | if is_flexible { 0 } else { 1 << ((seat + at) % 3) })
    })

    picks.push(pick(seat / 6, rng.below(1000), roles, is_flexible))
    seat += size
  }

  balance(rules, edit picks)
  found = score(rules, picks) else panic("the teams are no longer whole")
  for split in 0..(1 << picks.size) {
    for at in 0..picks.size { picks[at].team = (split >> at) & 1 }
    if score(rules, picks) is some(other) { expect found <= other }
  }
}
