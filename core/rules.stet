// What a match needs, and how the standards for one widen as a party waits.

// A reading of the lobby's clock, or a length of time, in milliseconds.
pub type Millis = u64

// A set of roles has to fit in one 64-bit mask.
pub const max_roles = 64

// A position in `Rules.seats_per_role`.
pub type Role = Int where 0 <= it < max_roles

pub data Rules {
  team_count: u8,
  // How many players of each role one team needs. A role is a position in this list.
  seats_per_role: List<u8>,
  // The allowed skill gap starts at `initial_gap`, and grows by `gap_step` after each
  // `gap_interval_ms` of waiting, up to `max_gap`.
  initial_gap: u32,
  gap_step: u32,
  gap_interval_ms: Millis,
  max_gap: u32,
  // Once a party has waited this long, its players may be given any role. None means never.
  off_role_after_ms: Millis?,
  // How long a party has to answer an invite.
  ready_timeout_ms: Millis,
  // How long a player's waiting time is kept after a party mate has cost them their place.
  rejoin_window_ms: Millis,
  // The most partial lineups that one search may try. Packing parties into teams is NP-hard, so
  // without this a mode with dozens of seats could freeze the lobby. Under a team limit, a small
  // search may try a fixed multiple of it.
  search_limit: u32,
  // When teams are compared, a player counts for this many more points for each party mate.
  premade_bonus: u32 = 0,
  // None means that teams may be any distance apart.
  team_limit: TeamLimit? = none,
}

// How far apart two teams' mean strengths may be. It widens after each `gap_interval_ms`.
pub data TeamLimit { initial: u32, step: u32, max: u32 }

pub type BadRules =
  | no_seats
  | too_many_roles
  | max_gap_below_initial
  | zero_interval
  | zero_timeout
  | zero_search_limit
  | max_team_limit_below_initial

pub fn Rules.problem(self) -> BadRules? {
  if @seats_per_role.size > max_roles { return :too_many_roles }
  if @team_count == 0 or @team_size() == 0 { return :no_seats }
  if @max_gap < @initial_gap { return :max_gap_below_initial }
  if @gap_interval_ms == 0 { return :zero_interval }
  if @ready_timeout_ms == 0 { return :zero_timeout }
  if @search_limit == 0 { return :zero_search_limit }
  if @team_limit is some(limit) and limit.max < limit.initial {
    return :max_team_limit_below_initial
  }

  none
}

pub fn Rules.team_size(self) -> Int { @seats_per_role.sum(seats => Int(seats)) }

// Returns how far apart two parties' ratings may be, in a match whose longest wait is `waited`.
pub fn Rules.allowed_gap(self, waited: Millis) -> Int {
  require @gap_interval_ms > 0 and @initial_gap <= @max_gap
  claim @initial_gap <= result <= @max_gap
  claim result == min(@initial_gap + @gap_step * (waited / @gap_interval_ms), @max_gap)

  widened = i128(@initial_gap) + i128(@gap_step) * i128(waited / @gap_interval_ms)
  Int(min(widened, i128(@max_gap)))
}

// The gap that a party has earned by `now`, if its wait began at `since`.
pub spec fn Rules.earned_gap(self, since: Millis, now: Millis) -> Int {
  steps = max(now - since, 0) / max(@gap_interval_ms, 1)
  min(@initial_gap + @gap_step * steps, @max_gap)
}

pub proof fn waiting_never_narrows_the_gap(rules: Rules, shorter: Millis, longer: Millis) {
  require rules.problem() is none and shorter <= longer
  claim rules.allowed_gap(shorter) <= rules.allowed_gap(longer)
}

// Returns how far one team's total strength may exceed another's, in a match whose longest wait is
// `waited`, or none if there's no limit. Teams are all one size, so totals compare means exactly.
pub fn Rules.allowed_lead(self, waited: Millis) -> Int? {
  require @gap_interval_ms > 0
  claim (result is none) == (@team_limit is none)
  claim if @team_limit is some(set) and result is some(lead) { lead == @earned_lead(set, waited) }

  limit = try @team_limit
  widened = i128(limit.initial) + i128(limit.step) * i128(waited / @gap_interval_ms)
  Int(min(widened, i128(limit.max))) * @team_size()
}

// The team limit that a wait has earned, as a difference between two teams' totals.
pub spec fn Rules.earned_lead(self, limit: TeamLimit, waited: Millis) -> Int {
  steps = waited / max(@gap_interval_ms, 1)
  min(limit.initial + limit.step * steps, limit.max) * @seats_per_role.sum(seats => Int(seats))
}

pub fn Rules.allows_off_role(self, waited: Millis) -> Bool {
  @off_role_after_ms is some(threshold) and waited >= threshold
}

pub spec fn Rules.may_put_off_role(self, since: Millis, now: Millis) -> Bool {
  @off_role_after_ms is some(threshold) and max(now - since, 0) >= threshold
}

// If the lobby's clock has stepped back to before `since`, no time has passed yet.
pub fn elapsed(since: Millis, now: Millis) -> Millis {
  if now > since { now - since } else { 0 }
}
