// The search for two small teams. Tables tell it which branches lead to a match, so it never has to
// undo a step.

part of packing

fn follow_guide(
  layout: Layout,
  teams: [OpenSeats],
  pool: Pool,
  lineup_limit: Int,
) -> List<Placement>? {
  claim if succeeds and result is some(found) { pool.is_met_by(found, 0) }

  if pool.groups.is_empty() { return pool.fill_with_solos(teams) }
  guide = Guide.new(layout, pool)
  if guide.can_fill(teams, 0) { guide.fill(pool, teams, 0, lineup_limit) } else { none }
}

fn Pool.fill_with_solos(self, teams: [OpenSeats]) -> List<Placement>? {
  claim if result is some(found) { @is_met_by(found, @required_groups) }

  var seating = pooled_seating(teams)
  if not seat_all(edit seating, @required_solos) { return none }
  solos = @seat_optional_solos(edit seating)
  if seating.is_full() { place_solos(solos, seating, teams) } else { none }
}

type Guide {
  layout: Layout,
  // How each of the pool's groups could sit.
  ways: List<Ways>,
  // What the solos and `groups[from..]` can fill is `tables[table_of[from]]`.
  tables: List<Fillings>,
  table_of: List<Int>,
}

fn Guide.new(layout: Layout, pool: Pool) -> Guide {
  var fillings = Fillings.new(layout)
  for solo in pool.required_solos { fillings.insist_on(layout.ways(solo.roles)) }
  for solo in pool.optional_solos { _ = fillings.offer(layout.ways(solo.roles)) }

  ways = pool.groups.map(group => layout.ways(group.roles))
  var tables: List<Fillings> = [fillings], table_of = List.filled(ways.size + 1, 0)
  for at in reverse 0..ways.size {
    is_required = at < pool.required_groups
    if is_required { fillings.insist_on(ways[at]) }
    if is_required or fillings.offer(ways[at]) { tables.push(fillings) }
    table_of[at] = tables.size - 1
  }

  Guide { layout, ways, tables, table_of }
}

// Returns whether the solos and `groups[from..]` can fill the teams' open seats.
fn Guide.can_fill(self, teams: [OpenSeats], from: Int) -> Bool {
  @tables[@table_of[from]].has(@layout.seats(teams[0]), @layout.seats(teams[1]))
}

// Fills the teams' open seats from the solos and `groups[from..]`, which are known to be enough.
fn Guide.fill(
  self,
  pool: Pool,
  teams: [OpenSeats],
  from: Int,
  lineups_left: Int,
) -> List<Placement> {
  claim if succeeds { pool.is_met_by(result, from) }

  if lineups_left <= 0 { fail LimitReached {} }
  is_required = from < pool.required_groups
  if not is_required and pool.fill_with_solos(teams) is some(placements) { return placements }

  at = if is_required { from } else { @first_useful_group(teams, from) }
  (team, next) = @seat_group(teams, at, pool.groups[at].roles)
  var placements = @fill(pool, next, at + 1, lineups_left - 1)
  placements.push(Placement { id: pool.groups[at].id, team })
  placements
}

// Finds the first of `groups[from..]` with which the later ones and the solos can fill the teams.
fn Guide.first_useful_group(self, teams: [OpenSeats], from: Int) -> Int {
  (first, second) = (@layout.seats(teams[0]), @layout.seats(teams[1]))
  for at in from..@ways.size {
    if @tables[@table_of[at + 1]].has_with(@ways[at], first, second) { return at }
  }

  panic("some group leads to a match")
}

// Returns the first team in which `groups[at]` leads to a match, and the seats that it leaves open.
fn Guide.seat_group(
  self,
  teams: [OpenSeats],
  at: Int,
  players: [RoleSet],
) -> (Int, List<OpenSeats>) {
  var next = copy teams
  for team, open in teams {
    for taken in Footprints.new(open, players) {
      for role, seats in open { next[team][role] = seats - taken[role] }
      if @can_fill(next, at + 1) { return (team, next) }
    }

    next[team] = open
  }

  panic("the group leads to a match")
}
