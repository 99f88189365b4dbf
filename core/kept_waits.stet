// The waiting times of players whose party was dismissed through no fault of theirs.

import ./party { PlayerId }
import ./rules { Millis, elapsed }

pub data KeptWait { since: Millis, dismissed_at: Millis }

pub type KeptWaits { pub readonly window: Millis, pub readonly waits: Map<PlayerId, KeptWait> }

pub fn KeptWaits.new(window: Millis) -> KeptWaits { KeptWaits { window, waits: Map() } }

pub fn KeptWaits.keep(edit self, player: PlayerId, since: Millis, now: Millis) {
  @waits[player] = KeptWait { since, dismissed_at: now }
}

pub spec fn KeptWaits.holds(self, player: PlayerId, since: Millis, dismissed_at: Millis) -> Bool {
  @waits.get(player) == KeptWait { since, dismissed_at }
}

// Returns the player's kept wait, unless its window has closed.
pub spec fn KeptWaits.unexpired(self, player: PlayerId, now: Millis) -> KeptWait? {
  wait = try @waits.get(player)
  if max(now - wait.dismissed_at, 0) < @window { wait } else { none }
}

// What `since` has to return. A wait never starts in the future, even if the clock steps back.
pub spec fn KeptWaits.owed_since(self, player: PlayerId, now: Millis) -> Millis {
  if @unexpired(player, now) is some(wait) and wait.since < now { wait.since } else { now }
}

// Returns when this player's wait would count from, if they joined now.
pub fn KeptWaits.since(self, player: PlayerId, now: Millis) -> Millis {
  claim result == @owed_since(player, now)

  wait = @waits.get(player) else return now
  if elapsed(wait.dismissed_at, now) < @window { min(wait.since, now) } else { now }
}

// Uses up these players' kept waits, and returns the start of the longest.
pub fn KeptWaits.redeem(edit self, players: [PlayerId], now: Millis) -> Millis {
  claim every player in players { result <= (old self).owed_since(player, now) }
  claim players.is_empty() or any player in players { result == (old self).owed_since(player, now) }
  claim every player: PlayerId {
    @waits.get(player) == if players.has(player) { none } else { (old @waits).get(player) }
  }

  earliest = players.map(player => @since(player, now)).min() else now
  for player in players { @waits.swap_remove(player) }
  earliest
}

pub fn KeptWaits.forget_expired(edit self, now: Millis) {
  window = @window
  @waits.retain((_, wait) => elapsed(wait.dismissed_at, now) < window)
}
