// Parties are strangers if they're on other builds, or more than the largest gap apart.

import /assembler { Assembler }
import /core/party { Build, Party, RoleSet }
import /core/rules { Rules, TeamLimit }
import /core/samples { lanes, party_of }
import ./helpers { matches_in }

// Each team needs one of the duos for role 1, and they're too far apart for any solos to make up.
fn unmatchable_lobby() -> Assembler {
  rules = Rules { ..lanes(5), team_limit: TeamLimit { initial: 50, step: 25, max: 200 } }
  solos = List<(Int, List<RoleSet>)>.filled_by(26, at => (1370 + 10 * at, [0b11100]))
  scarce: List<(Int, List<RoleSet>)> = [
    (1500, [1]),
    (1500, [1]),
    (1950, [2, 0b11100]),
    (1050, [2, 0b11100]),
  ]

  var lobby = Assembler.new(rules)
  for at, (rating, roles) in solos + scarce {
    lobby.join(Party { ..party_of(at + 1, rating, roles), build: Build(7) }, 0)
  }

  lobby
}

test "strangers whose searches give up don't hold up a plain match" {
  (build, rating) = each((8, 1500), (7, 3000))
  var lobby = unmatchable_lobby()
  parties: List<List<RoleSet>> = [[0, 0, 0], [0, 0, 0], [1, 2], [1, 2]]
  for at, roles in parties {
    lobby.join(Party { ..party_of(31 + at, rating, roles), build: Build(u64(build)) }, 600_000)
  }

  expect matches_in(lobby.tick(600_000)) == [[31, 32, 33, 34]]
  expect lobby.abandoned_searches() > 0
}
