// Parties are strangers if they're on other builds, or more than the largest gap apart.

import random
import /assembler { Assembler }
import /core/party { Party, PartyId, RoleSet }
import /core/rules { Rules, TeamLimit }
import /core/samples { fixed_limit, lanes, party_of }
import ./helpers { matches_in }

// Each team needs one of the duos for role 1, and they're too far apart for any solos to make up.
fn unmatchable_lobby() -> Assembler {
  rules = Rules { ..lanes(5), team_limit: TeamLimit { initial: 50, step: 25, max: 200 } }
  solos = List<(Int, List<RoleSet>)>.filled_by(26, at => (1370 + 10 * at, [0b11100]))
  scarce: List<(Int, List<RoleSet>)> = [
    (1500, [1]),
    (1500, [1]),
    (1950, [2, 0b11100]),
    (1050, [2, 0b11100]),
  ]

  var lobby = Assembler.new(rules)
  for at, (rating, roles) in solos + scarce {
    lobby.join(party_of(at + 1, rating, roles, build: 7), 0)
  }

  lobby
}

test "strangers whose searches give up don't hold up a plain match" {
  (build, rating) = each((8, 1500), (7, 3000))
  var lobby = unmatchable_lobby()
  parties: List<List<RoleSet>> = [[0, 0, 0], [0, 0, 0], [1, 2], [1, 2]]
  for at, roles in parties {
    lobby.join(party_of(31 + at, rating, roles, u64(build)), 600_000)
  }

  expect matches_in(lobby.tick(600_000)) == [[31, 32, 33, 34]]
  expect lobby.abandoned_searches() > 0
}

// The search limit is so low that many searches give up.
fn hasty_rules(edit rng: random.Rng) -> Rules {
  (team_size, team_count) = [(3, 2), (5, 2), (6, 2), (7, 2), (2, 3)][rng.below(5)]
  limit = u32(rng.below(20))
  Rules {
    ..lanes(team_size, u8(team_count)),
    max_gap: 300,
    search_limit: u32(1 << rng.below(8)),
    team_limit: if rng.below(4) == 0 { none } else { fixed_limit(limit) },
  }
}

data Arrival { crowd: Int, party: Party, since: u64 }

// Each crowd is on another build than the one before, or can come within a point of its reach.
fn random_crowds(edit rng: random.Rng, rules: Rules, count: Int) -> List<Arrival> {
  var arrivals = List<Arrival>(), build: u64 = 1, floor = 0
  for crowd in 0..count {
    if rng.below(2) == 0 { build += 1 } else { floor += 400 + Int(rules.max_gap) + 1 }
    for _ in 0..8 + rng.below(16) {
      roles = List.filled_by([1, 1, 2][rng.below(3)], _ => u64(rng.below(1 << rules.team_size())))
      rating = floor + (rng.below(500) - 50).clamp(0, 400)
      party = party_of(arrivals.size, rating, roles, build)
      arrivals.push(Arrival { crowd, party, since: u64(10_000 * rng.below(6)) })
    }
  }

  rng.shuffle(edit arrivals)
  arrivals
}

// Lists the matches of one tick, and then the replacements for a party that leaves each of them.
fn outcomes(rules: Rules, arrivals: [Arrival]) -> List<(List<Int>, List<List<Int>>)> {
  var lobby = Assembler.new(rules)
  for arrival in arrivals {
    _ = lobby.join(arrival.party, arrival.since) catch refusal { expect refusal == :roles_clash }
  }

  matches_in(lobby.tick(60_000)).map(parties => {
    (parties, matches_in(lobby.leave(PartyId(u64(parties[0])), 60_000)))
  })
}

test "a crowd gets just the matches and the replacements that it would get alone" (seed: u64) {
  var rng = random.new(seed)
  rules = hasty_rules(edit rng)
  arrivals = random_crowds(edit rng, rules, 3)
  alone =
    arrivals.group_by(arrival => arrival.crowd).values().flat_map(crowd => outcomes(rules, crowd))
  expect outcomes(rules, arrivals).sorted() == alone.sorted()
}
