import ./fixtures { outvoted_strollers }

test "the sweep goes from the vote alone to shares alone" {
  expect stop_at(outvoted_strollers(), 0, false) == Stop { percent: 0, left_out: 2 }
  expect stop_at(outvoted_strollers(), 100, false) == Stop { percent: 100, left_out: 1 }
}

test "the best stop is the nearest of those that leave the fewest out" {
  swept =
    [(0, 1), (5, 3), (10, 2), (15, 1)].map(((percent, left_out)) => Stop { percent, left_out })
  expect best(swept, 5)?.percent == 0
  expect best(swept, 10)?.percent == 15
}
