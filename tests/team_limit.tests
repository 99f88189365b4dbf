import /assembler { Assembler }
import /core/party { PartyId, PlayerId, only }
import /core/rules { Rules }
import /core/samples { fixed_limit, healer, lanes, limited_rules_for, party_of, tank }
import ./helpers { accept_all, invites_in, launch_in, matches_in, rated_lobby, teams_in, told }

fn first_tick(rules: Rules, parties: [List<Int>], now: u64) -> List<List<Int>> {
  var lobby = rated_lobby(rules, parties)
  matches = matches_in(lobby.tick(now))
  expect lobby.abandoned_searches() == 0
  matches
}

test "a strong premade meets the longest waits that can stand up to it" {
  rules = limited_rules_for(2, [5])
  parties =
    [List.filled(5, 1900)] + List<List<Int>>.filled(5, [1400]) + List<List<Int>>.filled(5, [1900])
  expect first_tick(rules, parties, 1_000) == [[1, 7, 8, 9, 10, 11]]
  expect first_tick(rules, parties, 20_000) == [[1, 2, 7, 8, 9, 10]]
  expect first_tick(Rules { ..rules, team_limit: none }, parties, 1_000) == [[1, 2, 3, 4, 5, 6]]
}

test "half a point over the limit is too much" {
  rules = limited_rules_for(2, [2])
  expect first_tick(rules, [[1551, 1550], [1500, 1500]], 9_999) == []
  expect first_tick(rules, [[1551, 1550], [1500, 1500]], 10_000) == [[1, 2]]
  expect first_tick(rules, [[1701, 1700], [1500, 1500]], u64.max_value()) == []
}

// The two who play role 0 are on opposite teams, so 70 points between them is 10 between the teams.
test "in 7v7, a longer wait plays only if the teams are then within the limit" {
  (limit, left_out) = each((9, 2), (10, 3))
  var lobby = Assembler.new(Rules { ..lanes(7), team_limit: fixed_limit(u32(limit)) })
  for at, rating in [1500, 1570, 1500] { lobby.join(party_of(at + 1, rating, [only(0)]), 0) }
  for nth in 0..12 { lobby.join(party_of(4 + nth, 1500, [only(1 + nth / 2)]), 0) }

  expect matches_in(lobby.tick(0))
    == [List.filled_by(15, at => at + 1).filter(id => id != left_out)]
  expect lobby.abandoned_searches() == 0
}

test "the bonus counts toward the team limit, but not the party gap" {
  rules = Rules { ..limited_rules_for(2, [2]), premade_bonus: 100 }
  parties: List<List<Int>> = [[1500, 1500], [1500], [1500], [1560], [1600]]
  expect first_tick(rules, parties, 0) == [[1, 2, 5]]

  unlimited = Rules { ..rules, team_limit: none, initial_gap: 0, max_gap: 0 }
  expect first_tick(unlimited, parties, 0) == [[1, 2, 3]]
}

fn repair_with(newcomers: [Int]) -> Text {
  var lobby = rated_lobby(limited_rules_for(2, [2]), List.filled(4, [1500]))
  invites = invites_in(lobby.tick(0))
  _ = accept_all(edit lobby, invites[..3], 0)
  for at, rating in newcomers { lobby.join(party_of(5 + at, rating, [0]), 1_000) }
  told(lobby.decline(invites[3].id, PlayerId(400), 2_000))
}

test "a replacement has to keep the teams within the limit" {
  expect repair_with([1300, 1420]) == "dismiss 4 for [400], invite 6 to 1"
  expect repair_with([1300])
    == "dismiss 4 for [400], requeue 1 since 0, requeue 2 since 0, requeue 3 since 0"
}

test "the limit holds between the strongest team and the weakest" {
  rules = limited_rules_for(3, [1])
  expect first_tick(rules, [[1500], [1540], [1580]], 19_999) == []
  expect first_tick(rules, [[1500], [1540], [1580]], 20_000) == [[1, 2, 3]]
}

test "one team is within any limit" {
  expect first_tick(limited_rules_for(1, [2]), [[1000], [2000]], 0) == [[1, 2]]
}

test "a premade that nobody can stand up to holds nobody up" {
  solos = List<List<Int>>.filled_by(60, at => [1400 + at])
  expect first_tick(limited_rules_for(2, [5]), [List.filled(5, 2400)] + solos, 0)
    == List.filled_by(6, nth => List.filled_by(10, at => 2 + 10 * nth + at))
}

test "a search for even teams is counted if it gives up" {
  rules = Rules { ..limited_rules_for(3, [1]), search_limit: 1 }
  var lobby = rated_lobby(rules, [[1500], [1900], [1500], [1500]])
  expect lobby.tick(0) == [] and lobby.abandoned_searches() == 1
}

// On role, the teams are 100 apart. With the tanks together, they're level.
fn uneven_tanks() -> Assembler {
  var lobby = Assembler.new(Rules { ..limited_rules_for(2, [1, 1]), off_role_after_ms: 0 })
  for at, (rating, role) in [(1600, tank), (1400, tank), (1500, healer), (1500, healer)] {
    lobby.join(party_of(at + 1, rating, [role]), 0)
  }

  lobby
}

test "a launch keeps to the limit of its invite, even if that puts players off role" {
  var lobby = uneven_tanks()
  invites = invites_in(lobby.tick(19_000))
  expect teams_in(accept_all(edit lobby, invites, 21_000)) == [[1, 2], [3, 4]]
}

test "within the limit, roles come before even teams, even if the clock steps back" {
  var lobby = uneven_tanks()
  invites = invites_in(lobby.tick(20_000))
  launch = launch_in(accept_all(edit lobby, invites, each(21_000, 0)))
  expect launch.seats.all(seat => (seat.role == 0) == (u64(seat.party) <= 2))
}

test "a repair settles the limit anew" {
  var lobby = uneven_tanks()
  invites = invites_in(lobby.tick(19_000))
  lobby.join(party_of(5, 1500, [healer]), 20_000)
  replacements = invites_in(lobby.leave(PartyId(4), 20_000))
  teams = teams_in(accept_all(edit lobby, invites[..3] + replacements, 21_000))
  expect teams.map(team => team[0]) == [1, 2]
}

test "a repair may move those who stayed to other teams" {
  var lobby = rated_lobby(limited_rules_for(2, [2]), [[1200], [1400], [1600], [1800], [1000]])
  invites = invites_in(lobby.tick(0))
  replacements = invites_in(lobby.leave(PartyId(4), 0))
  expect teams_in(accept_all(edit lobby, invites[..3] + replacements)) == [[1, 2], [3, 5]]
}

test "a wide limit goes with the long wait that earned it" {
  var lobby = rated_lobby(limited_rules_for(3, [1]), [[1500]])
  for (id, rating) in [(2, 1500), (3, 1700), (4, 1500)] {
    lobby.join(party_of(id, rating, [0]), 90_000)
  }

  expect matches_in(lobby.tick(90_000)) == [[1, 2, 3]]
  expect told(lobby.leave(PartyId(1), 90_001)) == "requeue 2 since 90000, requeue 3 since 90000"
}
