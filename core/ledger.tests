import ./samples { party_of, rules_for }

fn tickets_of(ids: [Int]) -> List<Ticket> {
  ids.map(id => Ticket { party: party_of(id, 1000, [0]), since: 0 })
}

test "each search that gives up halves its own circle's limit, down to a lineup for each seat" {
  var ledger = Ledger.new(Rules { ..rules_for(2, [3]), search_limit: 45 })
  ledger.open(tickets_of([1, 2]), [0, 1])
  for limit in [22, 11, 6, 6] {
    ledger.count_abandoned(0)
    expect ledger.lineup_limit(0) == limit and ledger.lineup_limit(1) == 45
  }

  ledger.open(tickets_of([1, 2]), [0, 1])
  expect ledger.lineup_limit(0) == 45 and ledger.abandoned == 4
}

test "circles that merge take on the most work of either, and those that split each keep theirs" {
  var ledger = Ledger.new(rules_for(2, [3]))
  ledger.open(tickets_of([1, 2, 3]), [0, 1, 1])
  ledger.work(0) += 30
  ledger.work(1) += 20

  ledger.open(tickets_of([1, 2, 3, 4]), [0, 0, 2, 3])
  expect [0, 2, 3].map(circle => ledger.work(circle)) == [30, 20, 0]
}
