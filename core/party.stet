// Players and parties, as the lobby reports them.

import ./rules { Role }

pub type PlayerId = distinct u64
pub type PartyId = distinct u64

// Any number that identifies a game build, such as its changelist.
pub type Build = distinct u64

// Bit n stands for role n.
pub type RoleSet = u64

pub const any_role: RoleSet = u64.max_value()

pub fn only(role: Role) -> RoleSet { u64(1) << role }

pub fn has_role(roles: RoleSet, role: Role) -> Bool { (roles & only(role)) != 0 }

pub data Player {
  id: PlayerId,
  rating: i32,
  // Bit n is set if the player wants role n. Zero means that any role will do.
  preferred_roles: RoleSet,
}

pub fn Player.wanted_roles(self) -> RoleSet {
  claim every role: Role { has_role(result, role) == @prefers(role) }

  if @preferred_roles == 0 { any_role } else { @preferred_roles }
}

pub spec fn Player.prefers(self, role: Role) -> Bool {
  @preferred_roles == 0 or ((@preferred_roles >> role) & 1) == 1
}

// Players who queue together. A solo player is a party of one.
pub data Party { id: PartyId, build: Build, players: List<Player> }

pub fn Party.has(self, player: PlayerId) -> Bool {
  // The queue's claims call this, so they'd share a mistake in it.
  claim result == any member in @players { member.id == player }

  @players.any(member => member.id == player)
}

pub fn Party.player_ids(self) -> List<PlayerId> { @players.map(player => player.id) }

pub fn Party.total_rating(self) -> Int { @players.sum(player => Int(player.rating)) }

// A player's strength is their rating, plus the bonus for each party mate.
pub fn Party.total_strength(self, premade_bonus: u32) -> Int {
  claim result == @sum_of_strengths(premade_bonus)

  bonus = Int(premade_bonus) * (@players.size - 1)
  @players.sum(player => Int(player.rating) + bonus)
}

pub spec fn Party.sum_of_strengths(self, premade_bonus: u32) -> Int {
  @players.sum(player => Int(player.rating) + premade_bonus * (@players.size - 1))
}

// Returns the mean of the players' ratings, rounded down.
pub fn Party.rating(self) -> Int {
  require not @players.is_empty()
  claim result == @mean_rating()

  @total_rating().floor_div(@players.size)
}

pub spec fn Party.mean_rating(self) -> Int {
  if @players.is_empty() {
    0
  } else {
    @players.sum(player => Int(player.rating)).floor_div(@players.size)
  }
}
