import ./fixtures { member, outing, outvoted_strollers }

fn bought(ledger: Ledger) -> List<Text> { ledger.purchases.map(it => it.outing.name) }

fn club_of(outings: List<Outing>, members: List<club.Member>) -> Club {
  Club { name: "Test", budget: 0, outings, members }
}

test "the lowest fare goes first, and each purchase changes the fares that follow" {
  // The fares start at 80, 70, 60 and 80. The lake leaves Cy with 40, which lifts the ridge's fare
  // to 85. The woods wait, with one newcomer to its two, so Ann and Bo make up what Cy lacks.
  ledger = spend(outvoted_strollers(), 100_00)
  expect bought(ledger) == ["Lake", "Ridge"]
  expect ledger.purchases.map(it => it.fare) == [60_00, 85_00]
  expect ledger.purchases[1].payments == [85_00, 85_00, 40_00, 0, 0]
  expect ledger.balances == [15_00, 15_00, 0, 40_00, 100_00]
}

test "nobody's spare money helps an outing that they didn't tick" {
  pair = club_of([outing(0, "Peak", 1, 101)], [member(0, "Ann", [0]), member(1, "Bo", [])])
  expect spend(pair, 100) == Ledger { purchases: [], balances: [100, 100] }
}

test "a tie goes to more ticks, then the earlier date, then the first entered" {
  (ann, bo) = (member(0, "Ann", [0, 1]), member(1, "Bo", [1]))
  by_ticks = club_of([outing(0, "Few", 1, 50), outing(1, "Many", 1, 100)], [ann, bo])
  by_date = club_of([outing(0, "Late", 9, 60), outing(1, "Early", 2, 60)], [ann])
  by_entry = club_of([outing(0, "First", 2, 60), outing(1, "Second", 2, 60)], [ann])
  expect bought(spend(by_ticks, 100)) == ["Many"]
  expect bought(spend(by_date, 100)) == ["Early"]
  expect bought(spend(by_entry, 100)) == ["First"]
}

test "a free outing is chosen only if someone ticked it" {
  free = club_of([outing(0, "Unwanted", 1, 0), outing(1, "Wanted", 2, 0)], [member(0, "Ann", [1])])
  expect bought(spend(free, 100)) == ["Wanted"]
}

test "a free outing with no newcomers is taken unless another on its date has more ticks" {
  outings: List<Outing> = [
    outing(0, "First", 1, 0), outing(1, "Second", 8, 0), outing(2, "Dear", 8, 900),
  ]
  (ann, bo, cy) = (member(0, "Ann", [0, 1]), member(1, "Bo", [2]), member(2, "Cy", [2]))
  expect bought(spend(club_of(outings, [ann, bo]), 100)) == ["First", "Second"]
  expect bought(spend(club_of(outings, [ann, bo, cy]), 100)) == ["First"]
}
