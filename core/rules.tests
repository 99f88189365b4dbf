import ./samples { limited_rules_for, rules_for }

test "the gap widens in steps, up to its limit" {
  rules = rules_for(2, [1])
  expect rules.allowed_gap(0) == 100 and rules.allowed_gap(9_999) == 100
  expect rules.allowed_gap(10_000) == 150 and rules.allowed_gap(79_999) == 450
  expect rules.allowed_gap(80_000) == 500 and rules.allowed_gap(u64.max_value()) == 500
}

test "the team limit widens in steps, and is off by default" {
  rules = limited_rules_for(2, [1, 2])
  expect rules.allowed_lead(each(0, 9_999)) == 3 * 50
  expect rules.allowed_lead(10_000) == 3 * 75 and rules.allowed_lead(59_999) == 3 * 175
  expect rules.allowed_lead(60_000) == 3 * 200 and rules.allowed_lead(u64.max_value()) == 3 * 200
  expect rules_for(2, [1]).allowed_lead(0) is none
}

test "a team limit may stay at 0, but may not narrow" {
  good = Rules { ..rules_for(2, [1]), team_limit: TeamLimit { initial: 0, step: 0, max: 0 } }
  expect good.problem() is none and good.allowed_lead(u64.max_value()) == 0
  expect Rules { ..good, team_limit: TeamLimit { initial: 1, step: 0, max: 0 } }.problem()
    == :max_team_limit_below_initial
}

test "roles widen only if the rules say when" {
  strict = rules_for(2, [1])
  lenient = Rules { ..strict, off_role_after_ms: 500 }
  expect not strict.allows_off_role(u64.max_value())
  expect not lenient.allows_off_role(499) and lenient.allows_off_role(500)
}

test "rules that can't work are named" {
  good = rules_for(2, [1, 0, 3])
  expect good.problem() is none and rules_for(1, [1; 64]).problem() is none
  expect rules_for(0, [1]).problem() == :no_seats and rules_for(2, [0]).problem() == :no_seats
  expect rules_for(2, [1; 65]).problem() == :too_many_roles
  expect Rules { ..good, max_gap: 99 }.problem() == :max_gap_below_initial
  expect Rules { ..good, gap_interval_ms: 0 }.problem() == :zero_interval
  expect Rules { ..good, ready_timeout_ms: 0 }.problem() == :zero_timeout
  expect Rules { ..good, search_limit: 0 }.problem() == :zero_search_limit
}

test "a clock that steps back gives no waiting time" {
  expect elapsed(5, 8) == 3 and elapsed(8, 5) == 0
}
