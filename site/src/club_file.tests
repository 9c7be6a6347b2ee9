import ./fixtures { outvoted_strollers, with_booked }

test "any club and setting read back the same, and so does a club alone" (
  saved: Club,
  percent: Percent,
  spends_rest: Bool,
) {
  expect read_club(write_club(saved, percent, spends_rest))
    == Contents { club: saved, percent, spends_rest }
  expect read_club(json.encode(saved))
    == Contents { club: saved, percent: none, spends_rest: false }
}

test "a file is refused if its setting isn't a whole number from 0 to 100" {
  setting =
    each("101", "-1", "40.5", `"40"`, "null", "true", "[40]", "1e99", "18446744073709551656")
  text = write_club(outvoted_strollers(), 40, false).replace(`"percent":40`, `"percent":` + setting)
  expect read_club(text) fails Problem.bad_setting
}

test "a file is refused if its switch isn't true or false" {
  switch = each(`"yes"`, `"true"`, "1", "0", "null", "[true]")
  text = write_club(outvoted_strollers(), 40, true)
    .replace(`"spends_rest":true`, `"spends_rest":` + switch)
  expect read_club(text) fails Problem.bad_switch
}

test "a file that gives a key twice is refused" {
  extra = each(`"percent":5,`, `"budget":5,`, `"spends_rest":true,`)
  text = write_club(outvoted_strollers(), 40, false).replace(`"budget":`, extra + `"budget":`)
  expect read_club(text) fails Problem.not_a_club
}

test "a file that lists someone twice is refused, however the name is typed" {
  (first, second) = each(("Ann", "Ann"), ("Ann", " aNN "), ("Zo\u{eb}", "Zoe\u{308}"))
  text = json.encode(outvoted_strollers()).replace("Ann", first).replace("Ed", second)
  expect read_club(text) fails Problem.listed_twice(_)
}

test "a file from the first release opens, unless it lists someone twice" {
  text = `{"name":"Old","budget":100,"members":[{"id":0,"name":"Ann","ticks":[]},`
    + `{"id":1,"name":"Bo","ticks":[]}]}`
  expect read_club(text).club.members.map(it => it.name) == ["Ann", "Bo"]
  expect read_club(text.replace("Bo", "Ann")) fails Problem.listed_twice("Ann")
}

test "a file with any key misspelled is refused, and not read without that part" {
  key = each(
    "name",
    "currency",
    "budget",
    "outings",
    "members",
    "id",
    "date",
    "cost",
    "terrain",
    "is_booked",
    "ticks",
    "percent",
    "spends_rest",
  )
  version = each("", `"stet_version":2,`, `"stet_version":3,`, `"stet_version":4,`)
  text = write_club(outvoted_strollers(), 40, false).replace(`"stet_version":4,`, version)
  expect read_club(text).club == outvoted_strollers()
  expect read_club(text.replace("\"{key}\"", "\"{key}_\"")) fails Problem.not_a_club
}

test "a file is refused if its bookings cost more than its budget or share a date" {
  booked = with_booked(outvoted_strollers(), ["Peak", "Ridge"])
  text = write_club(booked, 40, false)
  expect read_club(text).club == booked
  (was, edited) = each((`"budget":50000`, `"budget":44999`), ("2027-05-01", "2027-05-08"))
  expect read_club(text.replace(was, edited)) fails Problem.not_a_club
}
