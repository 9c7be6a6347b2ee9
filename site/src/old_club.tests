import ./fixtures { member }

fn names_after_upgrade(names: [Name]) -> List<Text> {
  members = List.filled_by(names.size, id => member(id, names[id], []))
  saved = json.encode(ClubV1 { name: "Old", budget: 0, members })
  json.decode<Club>(saved).members.map(it => it.name)
}

test "a namesake takes the first number that nobody has" {
  expect names_after_upgrade(["Ann", "Bo", "ann", "Ann (2)", "Ann"])
    == ["Ann", "Bo", "ann (3)", "Ann (2)", "Ann (4)"]
}

test "the longest name is cut to make room for its number" {
  long = Name("山".repeat(80))
  expect names_after_upgrade([long, long]) == [long, "山".repeat(66) + " (2)"]
}
