test "waits that nobody comes back for don't pile up" {
  var kept = KeptWaits.new(100)
  kept.keep(PlayerId(1), 0, 10)
  kept.keep(PlayerId(2), 0, 11)
  kept.forget_expired(110)
  expect kept.waits.keys() == [PlayerId(2)]
}
