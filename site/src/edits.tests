import json
import ./club_file
import ./fixtures { five_walkers, member, outing }

test "nobody is added twice" {
  var walkers = five_walkers()
  expect add_member(edit walkers, member(0, "ann", [])) fails Refusal.name_taken
}

test "a club takes outings and members up to its limits" {
  var walkers = five_walkers()
  for _ in 4..max_outings { add_outing(edit walkers, outing(0, "Walk", 1, 10)) }
  for i in 5..max_members { add_member(edit walkers, member(0, "Member {i}", [])) }
  expect add_outing(edit walkers, outing(0, "Walk", 1, 10)) fails Refusal.too_many_outings
  expect add_member(edit walkers, member(0, "Last", [])) fails Refusal.too_many_members
}

test "names that look the same are one name, whichever way they come in" {
  gap = each(" ", "  ", "\t", "\n", "\u{a0}", " \u{2009}")
  unseen = each("", "\u{ad}", "\u{200b}", "\u{200e}", "\u{202a}", "\u{feff}")
  var parts: List<Text> = [" ", "A", "nn", gap, gap, "LEE", " "]
  parts.insert(each(0..=7), unseen)
  twin = member(1, Name(parts.join("")), [])

  var walkers = five_walkers()
  walkers.members[0].name = "Ann Lee"
  bo = copy walkers.members[1]
  expect add_member(edit walkers, twin) fails Refusal.name_taken
  expect replace_member(edit walkers, bo, twin) fails Refusal.name_taken
  file = json.encode(walkers).replace(`"Bo"`, json.quote(twin.name))
  expect club_file.read_club(file) fails club_file.Problem.listed_twice(_)
}
