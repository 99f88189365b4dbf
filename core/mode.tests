test "only two teams of up to six are small" {
  expect Mode.new(2, [1, 2, 3]).shape is :two_small_teams(_)
  expect Mode.new(2, [1, 3, 3]).shape is :other and Mode.new(each(1, 3), [1]).shape is :other
}
