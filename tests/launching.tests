import random
import /assembler { Assembler }
import /core/party { Build, PartyId, PlayerId, RoleSet }
import /core/rules { Rules }
import /core/samples {
  default_rules_for, fixed_limit, lanes, party_of, party_with, rules_for, tank,
}
import ./helpers { accept_all, invites_in, launch_in, lobby_of, rated_lobby, teams_in, told }
import ./oracle { Waiter, best_seating, prefers, team_gap }

test "the last player to accept launches the match, and its parties are free to queue again" {
  var lobby = lobby_of(rules_for(2, [2]), [[0], [0], [0, 0]])
  invites = invites_in(lobby.tick(10))
  expect accept_all(edit lobby, invites[..2]) == []
  expect lobby.accept(invites[2].id, PlayerId(300), 20) == []
  expect told(lobby.accept(invites[2].id, PlayerId(301), 20)) == "launch [100, 200, 300, 301]"
  expect lobby.status(PartyId(3)) is none
  lobby.join(party_of(3, 1000, [0, 0]), 30)
  expect lobby.accept(invites[2].id, PlayerId(301), 20) fails :invite_closed
}

test "accepting twice doesn't stand in for someone else" {
  var lobby = lobby_of(rules_for(1, [2]), [[0, 0]])
  invite = invites_in(lobby.tick(10))[0].id
  for _ in 0..2 { expect lobby.accept(invite, PlayerId(100), 20) == [] }
}

test "nobody can answer another party's invite" {
  var lobby = lobby_of(rules_for(2, [1]), [[0], [0]])
  invites = invites_in(lobby.tick(10))
  expect lobby.accept(invites[0].id, PlayerId(200), 20) fails :not_invited
}

test "the teams that launch are balanced" {
  var lobby = Assembler.new(rules_for(2, [2]))
  for id in 1..=4 { lobby.join(party_of(id, 1000 + 10 * id, [0]), 0) }
  invites = invites_in(lobby.tick(10))
  launch = launch_in(accept_all(edit lobby, invites))
  expect launch.build == Build(1) and launch.match_id == invites[0].match_id

  teams = launch.seats.sorted_by(seat => u64(seat.party)).map(seat => seat.team)
  expect teams[0] == teams[3] and teams[1] == teams[2] and teams[0] != teams[1]
}

test "a party that has waited long enough launches off role" {
  var lobby = lobby_of(Rules { ..rules_for(1, [1, 1]), off_role_after_ms: 9 }, [[tank], [tank]])
  expect lobby.tick(9) == []
  invites = invites_in(lobby.tick(10))
  launch = launch_in(accept_all(edit lobby, invites))
  expect launch.seats.map(seat => seat.player) == [PlayerId(200), PlayerId(100)]
}

test "going off role is settled at the invite, even if the clock steps back" {
  var lobby = Assembler.new(Rules { ..default_rules_for(1, [1, 1]), off_role_after_ms: 5_000 })
  lobby.join(party_of(1, 1500, [tank]), 0)
  lobby.join(party_of(2, 1500, [tank]), 1_000)
  expect lobby.tick(4_999) == []
  launch = launch_in(accept_all(edit lobby, invites_in(lobby.tick(5_000)), 2_000))
  expect launch.seats.map(seat => (seat.party, Int(seat.role)))
    == [(PartyId(2), 0), (PartyId(1), 1)]
}

test "a premade bonus gives a duo a weaker teammate" {
  (premade_bonus, teammates) = each((100, [1400]), (0, [1500]))
  rules = Rules { ..rules_for(2, [3]), initial_gap: 500, premade_bonus: u32(premade_bonus) }
  var lobby = Assembler.new(rules)
  lobby.join(party_of(1, 1500, [0, 0]), 0)
  solos = [1400, 1500, 1500, 1600]
  for at, rating in solos { lobby.join(party_of(at + 2, rating, [0]), 0) }

  invites = invites_in(lobby.tick(0))
  with_the_duo = teams_in(accept_all(edit lobby, invites))[0]
  expect with_the_duo[1..].map(id => solos[id - 2]) == teammates
}

test "a premade bonus gives a duo a weaker teammate among three teams" {
  (premade_bonus, teammate) = each((100, 1400), (0, 1500))
  rules = Rules { ..default_rules_for(3, [3]), premade_bonus: u32(premade_bonus) }
  parties: List<List<Int>> = [[1500, 1500], [1400], [1600], [1500], [1500], [1500], [1500], [1500]]
  var lobby = rated_lobby(rules, parties)
  with_the_duo = teams_in(accept_all(edit lobby, invites_in(lobby.tick(20_000)), 20_000))[0]
  expect with_the_duo.map(id => parties[id - 1]) == [[1500, 1500], [teammate]]
}

// Launches three teams of three, with nobody off role, and lists their ratings. Each player is
// given as a rating and their roles.
fn three_teams_of(parties: [List<(Int, RoleSet)>]) -> List<List<Int>> {
  var lobby = Assembler.new(Rules { ..lanes(3, team_count: 3), off_role_after_ms: 0 })
  for id, players in parties { lobby.join(party_with(id, players), 0) }

  invites = invites_in(lobby.tick(200_000))
  launch = launch_in(accept_all(edit lobby, invites, 200_000))
  var teams = List.filled(3, List<Int>())
  for seat in launch.seats {
    (rating, roles) = parties[Int(u64(seat.party))][Int(u64(seat.player) % 100)]
    expect ((roles >> seat.role) & 1) == 1
    teams[seat.team].push(rating)
  }

  teams.map(team => team.sorted()).sorted()
}

test "three teams are evened, though no trade between two of them would help" {
  teams = three_teams_of([
    [(1800, 0b001)],
    [(1840, 0b110)],
    [(1360, 0b101), (1140, 0b101)],
    [(1210, 0b011)],
    [(1660, 0b111)],
    [(1150, 0b011)],
    [(1260, 0b101), (1130, 0b110)],
  ])

  expect teams == [[1130, 1260, 1800], [1140, 1360, 1660], [1150, 1210, 1840]]
}

test "nobody is off role, though it takes all three teams to see to that" {
  teams = three_teams_of([
    [(1420, 0b001)],
    [(1490, 0b101)],
    [(1880, 0b101), (1320, 0b101)],
    [(1750, 0b011)],
    [(1210, 0b011)],
    [(1770, 0b101)],
    [(1120, 0b111), (1760, 0b001)],
  ])

  expect teams == [[1120, 1760, 1770], [1210, 1320, 1880], [1420, 1490, 1750]]
}

fn random_rules(edit rng: random.Rng) -> Rules {
  teams = [1, 2, 3, 3, 3, 4, 4, 5, 6, 7 + rng.below(6)][rng.below(10)]
  var seats = List.filled(1 + rng.below(3), u8(0))
  for _ in 0..max(12 / teams - rng.below(2), 1) { seats[rng.below(seats.size)] += 1 }

  limit = u32(50 + rng.below(400))
  Rules {
    ..rules_for(u8(teams), seats),
    initial_gap: 1000,
    max_gap: 1000,
    off_role_after_ms: 1,
    search_limit: 1_000_000,
    premade_bonus: u32(rng.below(50)),
    team_limit: if rng.below(2) == 0 { none } else { fixed_limit(limit) },
  }
}

// These have just the players for one match. Most have waited long enough to be put off role.
fn random_waiters(edit rng: random.Rng, rules: Rules) -> List<Waiter> {
  var waiters = List<Waiter>(), open = Int(rules.team_count) * rules.team_size()
  while open > 0 {
    size = min([1, 1, 2][rng.below(3)], 1 + (open - 1) % rules.team_size())
    roles = List.filled_by(size, _ => u64(rng.below(1 << rules.seats_per_role.size)))
    party = party_with(waiters.size, roles.map(wanted => (1100 + rng.below(800), wanted)))
    waiters.push(Waiter { party, waited: min(rng.below(5), 1) })
    open -= size
  }

  waiters
}

test "in any mode of up to twelve seats, no seating beats the one that launches" (seed: u64) {
  var rng = random.new(seed)
  rules = random_rules(edit rng)
  waiters = random_waiters(edit rng, rules)
  var lobby = Assembler.new(rules)
  for waiter in waiters { lobby.join(waiter.party, u64(1 - waiter.waited)) }

  best = best_seating(rules, [], waiters)
  [:launch(launch)] = accept_all(edit lobby, invites_in(lobby.tick(1))) else {
    expect best is none
    return
  }

  var teams = List.filled(rules.team_count, List<Waiter>()), off_role = 0
  for seat in launch.seats {
    waiter = waiters[Int(u64(seat.party))]
    teams[seat.team].push_unique(waiter)
    if not prefers(waiter.party.players[Int(u64(seat.player) % 100)], seat.role) { off_role += 1 }
  }

  expect best == (off_role, team_gap(rules, teams))
}
