// The waiting times of players whose party was dismissed through no fault of theirs.

import ./party { PlayerId }
import ./rules { Millis, elapsed }

pub data KeptWait { since: Millis, dismissed_at: Millis }

pub type KeptWaits { pub readonly window: Millis, pub readonly waits: Map<PlayerId, KeptWait> }

pub fn KeptWaits.new(window: Millis) -> KeptWaits { KeptWaits { window, waits: Map() } }

pub fn KeptWaits.keep(edit self, player: PlayerId, since: Millis, now: Millis) {
  @waits[player] = KeptWait { since, dismissed_at: now }
}

// Returns when this player's wait would count from, if they joined now.
pub fn KeptWaits.since(self, player: PlayerId, now: Millis) -> Millis {
  wait = @waits.get(player) else return now
  if elapsed(wait.dismissed_at, now) < @window { min(wait.since, now) } else { now }
}

// Uses up these players' kept waits, and returns the start of the longest.
pub fn KeptWaits.redeem(edit self, players: [PlayerId], now: Millis) -> Millis {
  earliest = players.map(player => @since(player, now)).min() else now
  for player in players { @waits.swap_remove(player) }
  earliest
}

pub fn KeptWaits.forget_expired(edit self, now: Millis) {
  window = @window
  @waits.retain((_, wait) => elapsed(wait.dismissed_at, now) < window)
}
