// Every party that's waiting for a match to launch. A party keeps its ticket all through a ready
// check, and only its build ever changes, so a failed check can't cost it any waiting time.

import ./party { Build, Party, PartyId, PlayerId }
import ./rules { Millis }

pub data Ticket { party: Party, since: Millis }

pub type Queue { pub readonly tickets: Map<PartyId, Ticket> }
  claim every id, ticket in @tickets { ticket.party.id == id }
  // No player is in two parties.
  claim every a, first in @tickets {
    every b, second in @tickets {
      a == b or every player in first.party.players { not second.party.has(player.id) }
    }
  }
  claim every method { @keeps_waits_of(old self) }
  claim every method except [set_build] { @keeps_tickets_of(old self) }

// Each party that's in both queues has the same members and the same waiting time.
pub spec fn Queue.keeps_waits_of(self, earlier: Queue) -> Bool {
  every id, ticket in earlier.tickets {
    if @tickets.get(id) is some(later) {
      later.party.players == ticket.party.players and later.since == ticket.since
    }
  }
}

// Each party that's in both queues has the same ticket, and so the same build too.
pub spec fn Queue.keeps_tickets_of(self, earlier: Queue) -> Bool {
  every id, ticket in earlier.tickets { not @tickets.has(id) or @tickets.get(id) == ticket }
}

// Parties may have left since `earlier`, but none has joined or changed.
pub spec fn Queue.is_part_of(self, earlier: Queue) -> Bool {
  every id, ticket in @tickets { earlier.tickets.get(id) == ticket }
}

// The parties that are left since `earlier` are in the order that they were in.
pub spec fn Queue.keeps_order_of(self, earlier: Queue) -> Bool {
  opaque
  @tickets.keys() == earlier.tickets.keys().filter(id => @tickets.has(id))
}

pub proof fn order_is_kept_through(first: Queue, second: Queue, third: Queue) {
  require second.keeps_order_of(first) and third.keeps_order_of(second)
  claim third.keeps_order_of(first) by {
    filter_twice(first.tickets.keys(), id => second.tickets.has(id), id => third.tickets.has(id))
  }
}

proof fn filter_twice(ids: [PartyId], wide: fn(PartyId) -> Bool, narrow: fn(PartyId) -> Bool) {
  require every id in ids { wide(id) or not narrow(id) }
  claim ids.filter(wide).filter(narrow) == ids.filter(narrow)
}

pub fn Queue.new() -> Queue { Queue { tickets: Map() } }

pub fn Queue.has_player(self, player: PlayerId) -> Bool {
  @tickets.any((_, ticket) => ticket.party.has(player))
}

pub fn Queue.add(edit self, party: Party, since: Millis) {
  proved require not @tickets.has(party.id)
  proved require every player in party.players { not @has_player(player.id) }

  @tickets[party.id] = Ticket { party, since }
}

// The ticket is changed where it is, so that it keeps its place in the order of joining.
pub fn Queue.set_build(edit self, party: PartyId, build: Build) {
  claim @keeps_order_of(old self)
  claim every other: PartyId {
    other == party or @tickets.get(other) == (old @tickets).get(other)
  }

  @tickets[party].party.build = build
}

pub fn Queue.remove(edit self, party: PartyId) {
  claim not @tickets.has(party) and @keeps_order_of(old self)
  claim every other: PartyId {
    other == party or @tickets.get(other) == (old @tickets).get(other)
  }

  // A swap would be faster, but the order of joining breaks ties between equal waits.
  @tickets.retain((id, _) => id != party)
}
