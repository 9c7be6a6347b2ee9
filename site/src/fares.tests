fn payments(purses: [Cents], cost: Cents) -> List<Cents>? {
  split(purses, cost, try lowest_fare(purses, cost))
}

test "supporters who can afford it pay the same, and an empty purse pays nothing" {
  expect payments([50, 0, 50, 90], 90) == [30, 0, 30, 30]
}

test "a supporter who is short pays all they have, and the others make it up" {
  expect lowest_fare([10, 100, 100], 90) == 40
  expect payments([10, 100, 100], 90) == [10, 40, 40]
  expect payments([10, 35, 100], 90) == [10, 35, 45]
}

test "a cost that doesn't divide evenly is still paid to the cent" {
  expect payments([5, 50, 50, 50], 105) == [5, 33, 33, 34]
}

test "the purses may be emptied, but not overdrawn" {
  expect payments([10, 20], 30) == [10, 20]
  expect payments([10, 20], 31) is none
  expect payments([], 1) is none
}

test "a free outing costs nobody anything" { expect payments([0, 7], 0) == [0, 0] }
