import ./fixtures { five_walkers }

test "any club and setting read back the same, and so does a club alone" (
  saved: Club,
  percent: Percent,
) {
  expect read_club(write_club(saved, percent)) == Contents { club: saved, percent }
  expect read_club(json.encode(saved)) == Contents { club: saved, percent: none }
}

test "a file is refused if its setting isn't a whole number from 0 to 100" {
  setting =
    each("101", "-1", "40.5", `"40"`, "null", "true", "[40]", "1e99", "18446744073709551656")
  text = write_club(five_walkers(), 40).replace(`"percent":40`, `"percent":` + setting)
  expect read_club(text) fails Problem.bad_setting
}

test "a file that gives a key twice is refused" {
  extra = each(`"percent":5,`, `"budget":5,`)
  text = write_club(five_walkers(), 40).replace(`"budget":`, extra + `"budget":`)
  expect read_club(text) fails Problem.not_a_club
}

test "a file that lists someone twice is refused, however the name is typed" {
  (first, second) = each(("Ann", "Ann"), ("Ann", " aNN "), ("Zo\u{eb}", "Zoe\u{308}"))
  text = json.encode(five_walkers()).replace("Ann", first).replace("Ed", second)
  expect read_club(text) fails Problem.listed_twice(_)
}

test "a file from the first release opens, unless it lists someone twice" {
  text = `{"name":"Old","budget":100,"members":[{"id":0,"name":"Ann","ticks":[]},`
    + `{"id":1,"name":"Bo","ticks":[]}]}`
  expect read_club(text).club.members.map(it => it.name) == ["Ann", "Bo"]
  expect read_club(text.replace("Bo", "Ann")) fails Problem.listed_twice("Ann")
}

test "a file with any key misspelled is refused, and not read without that part" {
  key = each(
    "name",
    "currency",
    "budget",
    "outings",
    "members",
    "id",
    "date",
    "cost",
    "terrain",
    "ticks",
    "percent",
  )
  version = each("", `"stet_version":2,`, `"stet_version":3,`)
  text = write_club(five_walkers(), 40).replace(`"stet_version":3,`, version)
  expect read_club(text).club == five_walkers()
  expect read_club(text.replace("\"{key}\"", "\"{key}_\"")) fails Problem.not_a_club
}
