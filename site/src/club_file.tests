import ./fixtures { five_walkers }

test "any club that's saved to a file reads back the same" (saved: Club) {
  expect read_club(json.encode(saved)) == saved
}

test "a file that lists someone twice is refused, however the name is typed" {
  (first, second) = each(("Ann", "Ann"), ("Ann", " aNN "), ("Zo\u{eb}", "Zoe\u{308}"))
  text = json.encode(five_walkers()).replace("Ann", first).replace("Ed", second)
  expect read_club(text) fails Problem.listed_twice(_)
}

test "a file from the first release opens, unless it lists someone twice" {
  text = `{"name":"Old","budget":100,"members":[{"id":0,"name":"Ann","ticks":[]},`
    + `{"id":1,"name":"Bo","ticks":[]}]}`
  expect read_club(text).members.map(it => it.name) == ["Ann", "Bo"]
  expect read_club(text.replace("Bo", "Ann")) fails Problem.listed_twice("Ann")
}

test "a file with any key misspelled is refused, and not read without that part" {
  key = each(
    "name",
    "currency",
    "budget",
    "outings",
    "members",
    "id",
    "date",
    "cost",
    "terrain",
    "ticks",
  )
  version = each("", `"stet_version":2,`, `"stet_version":3,`)
  text = json.encode(five_walkers()).replace(`"stet_version":3,`, version)
  expect read_club(text) == five_walkers()
  expect read_club(text.replace("\"{key}\"", "\"{key}_\"")) fails Problem.not_a_club
}
