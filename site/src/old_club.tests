import ./fixtures { member, outing }

fn names_after_upgrade(names: [Name]) -> List<Text> {
  members = List.filled_by(names.size, id => member(id, names[id], []))
  saved = json.encode(ClubV1 { name: "Old", budget: 0, members })
  json.decode<Club>(saved).members.map(it => it.name)
}

test "a namesake takes the first number that nobody has" {
  expect names_after_upgrade(["Ann", "Bo", "ann", "Ann (2)", "Ann"])
    == ["Ann", "Bo", "ann (3)", "Ann (2)", "Ann (4)"]
}

test "the longest name is cut to make room for its number" {
  long = Name("山".repeat(80))
  expect names_after_upgrade([long, long]) == [long, "山".repeat(66) + " (2)"]
}

test "names that the second release told apart by a space are numbered" {
  saved = `{"stet_version":2,"name":"Old","currency":"euro","budget":100,"members":[`
    + `{"id":0,"name":"Ann Lee","ticks":[]},{"id":1,"name":"Ann  Lee","ticks":[3]}]}`
  members: Members = [member(0, "Ann Lee", []), member(1, "Ann  Lee (2)", [3])]
  expect json.decode<Club>(saved) == Club { name: "Old", currency: :euro, budget: 100, members }
}

test "any club that the first release saved keeps all but its members' names" (saved: ClubV1) {
  opened = json.decode<Club>(json.encode(saved))
  expect (opened.name, opened.currency, opened.budget) == (saved.name, saved.currency, saved.budget)
  expect opened.outings == saved.outings
  expect opened.members.map(it => (it.id, copy it.ticks))
    == saved.members.map(it => (it.id, copy it.ticks))
}

test "an earlier release's outings aren't booked" {
  version = each("", `"stet_version":2,`, `"stet_version":3,`)
  saved = `{`
    + version
    + `"name":"Old","budget":100,"outings":[`
    + `{"id":0,"name":"Peak","date":"2027-05-01","cost":500,"terrain":"hills"}]}`
  expect json.decode<Club>(saved)
    == Club { name: "Old", budget: 100, outings: [outing(0, "Peak", 1, 500)] }
}

test "a release from before bookings can't read a club from this one, so it can't drop the marks" {
  expect json.try_decode<ClubV3>(json.encode(Club { name: "New", budget: 100 })) is none
}
