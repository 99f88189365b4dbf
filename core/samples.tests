// Rules and parties that the tests share.

import ./party { Build, Party, PartyId, Player, PlayerId, RoleSet }
import ./rules { Rules, TeamLimit }

pub const tank: RoleSet = 1
pub const healer: RoleSet = 2
pub const damage: RoleSet = 4

// The gap starts at 100, and grows by 50 every 10 seconds, up to 500.
pub fn rules_for(team_count: u8, seats_per_role: [u8]) -> Rules {
  Rules {
    team_count,
    seats_per_role,
    initial_gap: 100,
    gap_step: 50,
    gap_interval_ms: 10_000,
    max_gap: 500,
    off_role_after_ms: none,
    ready_timeout_ms: 15_000,
    rejoin_window_ms: 60_000,
    search_limit: 5_000,
  }
}

// The party gap is always 1000. The team limit starts at 50, and grows by 25 every 10 seconds, up
// to 200.
pub fn limited_rules_for(team_count: u8, seats_per_role: [u8]) -> Rules {
  Rules {
    ..rules_for(team_count, seats_per_role),
    initial_gap: 1000,
    max_gap: 1000,
    team_limit: TeamLimit { initial: 50, step: 25, max: 200 },
  }
}

// These are the defaults of playtest.hpp.
pub fn default_rules_for(team_count: u8, seats_per_role: [u8]) -> Rules {
  Rules { ..rules_for(team_count, seats_per_role), max_gap: 1000, rejoin_window_ms: 300_000 }
}

// Each seat of a team has a role of its own.
pub fn lanes(team_size: Int, team_count: u8 = 2) -> Rules {
  default_rules_for(team_count, List.filled(team_size, 1))
}

// A team limit that never widens.
pub fn fixed_limit(points: u32) -> TeamLimit { TeamLimit { initial: points, step: 0, max: points } }

// Each player is given as a rating and their roles. Party 7's players are 700, 701 and so on.
pub fn party_with(id: Int, members: [(Int, RoleSet)], build: u64 = 1) -> Party {
  players = List.filled_by(members.size, at => {
    (rating, preferred_roles) = members[at]
    Player { id: PlayerId(u64(id * 100 + at)), rating: i32(rating), preferred_roles }
  })

  Party { id: PartyId(u64(id)), build: Build(build), players }
}

// Its players all have one rating.
pub fn party_of(id: Int, rating: Int, roles: [RoleSet], build: u64 = 1) -> Party {
  party_with(id, roles.map(wanted => (rating, wanted)), build)
}
