import ./party { Build }
import ./samples { healer, party_of, rules_for, tank }

fn ticket(id: Int, rating: Int = 1000, roles: [RoleSet] = [0], since: Millis = 0) -> Ticket {
  Ticket { party: party_of(id, rating, roles), since }
}

fn ids(picks: [Pick]) -> List<Int> { picks.map(pick => Int(u64(pick.party.id))).sorted() }

fn matched(rules: Rules, waiting: [Ticket], now: Millis = 100) -> List<List<Int>> {
  var abandoned: u64 = 0
  matches = find_matches(rules, waiting, now, edit abandoned)
  expect abandoned == 0
  matches.map(picks => ids(picks))
}

test "the longest waits play first, and ties go by the order of joining" {
  waiting = [ticket(1, since: 9), ticket(2, since: 5), ticket(3, since: 5), ticket(4, since: 1)]
  expect matched(rules_for(2, [1]), waiting) == [[2, 4], [1, 3]]
}

test "a party that can't be matched holds nobody up" {
  expect matched(rules_for(2, [1]), [ticket(1, 3000), ticket(2), ticket(3)]) == [[2, 3]]
}

test "the longest wait widens the gap for a newcomer too" {
  waiting = [ticket(1, 1000), ticket(2, 1150, since: 9_999)]
  expect matched(rules_for(2, [1]), waiting, 9_999) == []
  expect matched(rules_for(2, [1]), waiting, 10_000) == [[1, 2]]
}

test "the gap holds between every two parties, and not just from the longest wait" {
  waiting = [ticket(1, 1000), ticket(2, 920), ticket(3, 1080), ticket(4, 1100)]
  expect matched(rules_for(3, [1]), waiting[..3]) == []
  expect matched(rules_for(3, [1]), waiting) == [[1, 3, 4]]
}

test "builds never mix, however long the wait" {
  var waiting = [ticket(1), ticket(2), ticket(3)]
  waiting[1].party.build = Build(2)
  expect matched(rules_for(2, [1]), waiting, u64.max_value()) == [[1, 3]]
}

test "a versatile player leaves their role to an older party that needs it" {
  waiting = [
    ticket(1, roles: [tank | healer]),
    ticket(2, roles: [tank]),
    ticket(3, roles: [healer]),
  ]
  expect matched(rules_for(1, [1, 1]), waiting) == [[1, 2]]
}

test "only a party's own wait can put it off role" {
  rules = Rules { ..rules_for(1, [1, 1, 1]), off_role_after_ms: 1000 }
  waiting = [1, 2, 3].map(id => ticket(id, roles: [tank], since: u64(id)))
  expect matched(rules, waiting, 1001) == []
  expect matched(rules, waiting, 1002) == [[1, 2, 3]]
}

test "a search for a replacement is counted if it's abandoned, and not otherwise" {
  held = [ticket(1, roles: [0, 0]), ticket(2)]
  rules = rules_for(2, [2])
  var abandoned: u64 = 7
  expect find_replacements(rules, held, [ticket(3)], 100, edit abandoned) is not none
  expect find_replacements(rules, held, [ticket(3, 3000)], 100, edit abandoned) is none
  expect abandoned == 7

  hasty = Rules { ..rules, search_limit: 1 }
  expect find_replacements(hasty, held, [ticket(3)], 100, edit abandoned) is none
  expect abandoned == 8
}
