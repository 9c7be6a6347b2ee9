import ./fixtures { outvoted_strollers }

fn elected(pot: Cents, taken: [Outing] = []) -> List<Text> {
  elect(outvoted_strollers(), pot, taken).map(outing => outing.name)
}

test "the most ticked go first, and of those the cheaper" {
  expect elected(500_00) == ["Ridge", "Peak"]
}

test "an outing that doesn't fit is passed over for one that does" {
  expect elected(330_00) == ["Ridge", "Lake"]
  expect elected(329_99) == ["Ridge"]
}

test "a date that's already taken is left alone" {
  expect elected(900_00, taken: [outvoted_strollers().outings[3]]) == ["Peak", "Lake"]
}
