import ./samples { party_of }

test "a circle reaches as far as its parties link up, on one build" {
  places = [(1, 1200), (1, 1301), (2, 1100), (1, 1000), (1, 1100)]
  tickets = places.map(((build, rating)) => {
    Ticket { party: party_of(1, rating, [0], u64(build)), since: 0 }
  })

  expect circles_of(tickets, 100) == [0, 3, 4, 0, 0]
  expect circles_of([], 100) == []
}
