test "the largest values and weights don't overflow, and the average is rounded down" {
  var mean = Mean()
  expect mean.value() is none

  mean.add(i128.max_value(), 1 << 55)
  expect mean.value() == i128.max_value()

  mean.add(i128.max_value() - 3, 1 << 55)
  expect mean.value() == i128.max_value() - 2
}
