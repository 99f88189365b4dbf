import random

// Tries every role for every player.
fn every_footprint(open: [Int], players: [RoleSet]) -> Set<List<Int>> {
  var found = Set<List<Int>>()
  for code in 0..open.size.pow(players.size) {
    roles = List.filled_by(players.size, at => code / open.size.pow(at) % open.size)
    taken = List.filled_by(open.size, role => roles.count(given => given == role))
    are_allowed = every at, role in roles { ((players[at] >> role) & 1) == 1 }
    if are_allowed and every role, seats in open { taken[role] <= seats } { found.add(taken) }
  }

  found
}

test "each footprint that the party could have is listed once" (seed: u64) {
  var rng = random.new(seed)
  open = List.filled_by(1 + rng.below(5), _ => rng.below(4))
  players =
    List.filled_by(1 + rng.below(5), _ => u64(rng.below(1 << open.size) | (1 << rng.below(5))))
  expect Footprints.new(open, players).list()
    == every_footprint(open, players).keys().sorted().reversed()
}
