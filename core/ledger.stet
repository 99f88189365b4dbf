// Keeps the accounts of one call's searches, circle by circle. It has two meters:
// - One search may try only so many partial lineups, and gives up at that lineup limit.
// - A circle's drafts may do only so much work between them, which is their allowance.

import ./circles { Circle }
import ./party { PartyId }
import ./queue { Ticket }
import ./rules { Rules }

// Thousands of drafts can each stay under their lineup limit, and add up to longer than an invite
// lasts. So one call's drafts in one circle get this much work, which takes two or three seconds,
// or more in proportion if `search_limit` is above the usual one.
pub const work_allowance = 800_000_000
pub const usual_search_limit = 5_000

data Account { lineup_limit: Int, work: Int = 0 }

pub type Ledger {
  full_limit: Int,
  // A lineup for each seat is still enough for a search that takes few wrong turns.
  least_limit: Int,
  allowance: Int,
  // The parties of the latest selection, and an account for each of their circles.
  members: List<(PartyId, Circle)> = [],
  accounts: List<Account> = [],
  // How many of the call's searches have given up.
  pub readonly abandoned: u64 = 0,
}

pub fn Ledger.new(rules: Rules) -> Ledger {
  full_limit = Int(rules.search_limit)
  Ledger {
    full_limit,
    least_limit: min(Int(rules.team_count) * rules.team_size(), full_limit),
    allowance: work_allowance / usual_search_limit * max(full_limit, usual_search_limit),
  }
}

// Opens the accounts for one repair, or for a tick's new matches. Each of those sees other circles,
// so a circle takes on the most work that any of its parties was in on. Its lineup limit starts
// afresh.
pub fn Ledger.open(edit self, tickets: [Ticket], circles: [Circle]) {
  earlier = @work_by_party()
  @members = List.filled_by(tickets.size, at => (tickets[at].party.id, circles[at]))
  @accounts = List.filled(tickets.size, Account { lineup_limit: @full_limit })
  for (party, circle) in @members {
    work = earlier.get(party) else continue
    @accounts[circle].work = max(@accounts[circle].work, work)
  }
}

// Returns the work of each party's circle, if it has done any.
pub fn Ledger.work_by_party(self) -> Map<PartyId, Int> {
  var by_party = Map<PartyId, Int>()
  for (party, circle) in @members {
    if @accounts[circle].work > 0 { by_party[party] = @accounts[circle].work }
  }

  by_party
}

// The meter that a draft in this circle adds its work to.
pub fn Ledger.work(self, circle: Circle) -> edit Int { @accounts[circle].work }

pub fn Ledger.is_out_of_work(self, circle: Circle) -> Bool { @accounts[circle].work > @allowance }

// Returns how many partial lineups the circle's next search may try.
pub fn Ledger.lineup_limit(self, circle: Circle) -> Int {
  if @is_out_of_work(circle) { @least_limit } else { @accounts[circle].lineup_limit }
}

// One hard search means that there are more to come in its circle, so each halves the limit there.
pub fn Ledger.count_abandoned(edit self, circle: Circle) {
  @abandoned += 1
  edit account = @accounts[circle]
  account.lineup_limit = max(account.lineup_limit / 2, @least_limit)
}
