import ./ledger { work_allowance }
import ./party { PartyId, RoleSet }
import ./samples { default_rules_for, fixed_limit, healer, party_of, rules_for, tank }

fn ticket(
  id: Int,
  rating: Int = 1000,
  roles: [RoleSet] = [0],
  since: Millis = 0,
  build: u64 = 1,
) -> Ticket {
  Ticket { party: party_of(id, rating, roles, build), since }
}

fn ids(picks: [Pick]) -> List<Int> { picks.map(pick => Int(u64(pick.party.id))).sorted() }

fn matched(rules: Rules, waiting: [Ticket], now: Millis = 100) -> List<List<Int>> {
  var ledger = Ledger.new(rules)
  matches = find_matches(rules, waiting, now, edit ledger)
  expect ledger.abandoned == 0
  matches.map(picks => ids(picks))
}

test "the longest waits play first, and ties go by the order of joining" {
  waiting = [ticket(1, since: 9), ticket(2, since: 5), ticket(3, since: 5), ticket(4, since: 1)]
  expect matched(rules_for(2, [1]), waiting) == [[2, 4], [1, 3]]
}

test "a party that can't be matched holds nobody up" {
  expect matched(rules_for(2, [1]), [ticket(1, 3000), ticket(2), ticket(3)]) == [[2, 3]]
}

test "the longest wait widens the gap for a newcomer too" {
  waiting = [ticket(1, 1000), ticket(2, 1150, since: 9_999)]
  expect matched(rules_for(2, [1]), waiting, 9_999) == []
  expect matched(rules_for(2, [1]), waiting, 10_000) == [[1, 2]]
}

test "the gap holds between every two parties, and not just from the longest wait" {
  waiting = [ticket(1, 1000), ticket(2, 920), ticket(3, 1080), ticket(4, 1100)]
  expect matched(rules_for(3, [1]), waiting[..3]) == []
  expect matched(rules_for(3, [1]), waiting) == [[1, 3, 4]]
}

test "builds never mix, however long the wait" {
  waiting = [ticket(1), ticket(2, build: 2), ticket(3)]
  expect matched(rules_for(2, [1]), waiting, u64.max_value()) == [[1, 3]]
}

test "a versatile player leaves their role to an older party that needs it" {
  waiting = [
    ticket(1, roles: [tank | healer]),
    ticket(2, roles: [tank]),
    ticket(3, roles: [healer]),
  ]
  expect matched(rules_for(1, [1, 1]), waiting) == [[1, 2]]
}

test "only a party's own wait can put it off role" {
  rules = Rules { ..rules_for(1, [1, 1, 1]), off_role_after_ms: 1000 }
  waiting = [1, 2, 3].map(id => ticket(id, roles: [tank], since: u64(id)))
  expect matched(rules, waiting, 1001) == []
  expect matched(rules, waiting, 1002) == [[1, 2, 3]]
}

test "a search for a replacement is counted if it's abandoned, and not otherwise" {
  held = [ticket(1, roles: [0, 0]), ticket(2)]
  rules = rules_for(2, [2])
  var ledger = Ledger.new(rules)
  expect find_replacements(rules, held, [ticket(3)], 100, edit ledger) is not none
  expect find_replacements(rules, held, [ticket(3, 3000)], 100, edit ledger) is none
  expect ledger.abandoned == 0

  hasty = Rules { ..rules, search_limit: 1 }
  ledger = Ledger.new(hasty)
  for count in 1..=2 {
    expect find_replacements(hasty, held, [ticket(3)], 100, edit ledger) is none
    expect ledger.abandoned == count
  }
}

// The teams have to be level, so the one odd rating takes a long draft to rule out. The last four
// parties are strangers to it.
fn odd_one_out() -> (Rules, List<Ticket>) {
  rules = Rules { ..rules_for(2, [2]), team_limit: fixed_limit(0) }
  crowd = List.filled_by(20, id => ticket(id, if id == 0 { 1041 } else { 1000 + 4 * id }))
  (rules, crowd + List.filled_by(4, nth => ticket(20 + nth, 3000)))
}

test "repairs add up their work, for each party of their own circle" {
  (rules, tickets) = odd_one_out()
  var ledger = Ledger.new(rules)
  _ = find_replacements(rules, tickets[..1], tickets[1..], 0, edit ledger)
  once = ledger.work_by_party()[PartyId(0)]
  _ = find_replacements(rules, tickets[..1], tickets[1..], 0, edit ledger)
  expect once > 0 and ledger.work_by_party().values() == List.filled(20, 2 * once)
  expect ledger.abandoned == 0
}

// An earlier repair has done this much work in the party's circle.
fn ledger_with(rules: Rules, party: Int, work: Int) -> Ledger {
  var ledger = Ledger.new(rules)
  ledger.open([ticket(party)], [0])
  ledger.work(0) += work
  ledger
}

test "a circle that has used up its work gives up hard searches, and no other circle does" {
  (party, work, search_limit, gives_up) = each(
    (5, work_allowance + 1, 5_000, true),
    (5, work_allowance / 2, 1_000, false),
    (5, work_allowance + 1, 10_000, false),
    (23, work_allowance + 1, 5_000, false),
  )

  (usual, tickets) = odd_one_out()
  rules = Rules { ..usual, search_limit: u32(search_limit) }
  var ledger = ledger_with(rules, party, work)
  matches = find_matches(rules, tickets, 0, edit ledger)
  expect (ledger.abandoned > 0) == gives_up and matches.size == 5
}

test "a repair that's out of work stops at the first search that gives up" {
  (rules, tickets) = odd_one_out()
  var ledger = ledger_with(rules, 0, work_allowance + 1)
  expect find_replacements(rules, tickets[..1], tickets[1..], 0, edit ledger) is none
  expect ledger.abandoned == 1
}

test "a circle that's out of work keeps the match in hand" {
  rules = Rules { ..default_rules_for(2, [2]), team_limit: fixed_limit(0) }
  ratings = [1000, 1041, 1000, 1000, 1000] + List.filled_by(15, nth => 1004 + 4 * nth)
  tickets = List.filled_by(ratings.size, at => ticket(at + 1, ratings[at]))
  var ledger = ledger_with(rules, 1, work_allowance + 1)
  expect find_matches(rules, tickets, 0, edit ledger).map(picks => ids(picks))
    == [[3, 6, 15, 16], [4, 7, 8, 10], [5, 9, 13, 17], [11, 12, 18, 19]]
}
