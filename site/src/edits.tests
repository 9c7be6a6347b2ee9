import json
import ./club_file
import ./fixtures { may, member, outing, outvoted_strollers, with_booked }

test "nobody is added twice" {
  var walkers = outvoted_strollers()
  expect add_member(edit walkers, member(0, "ann", [])) fails Refusal.name_taken
}

test "a club takes outings and members up to its limits" {
  var walkers = outvoted_strollers()
  for _ in 4..max_outings { add_outing(edit walkers, outing(0, "Walk", 1, 10)) }
  for i in 5..max_members { add_member(edit walkers, member(0, "Member {i}", [])) }
  expect add_outing(edit walkers, outing(0, "Walk", 1, 10)) fails Refusal.too_many_outings
  expect add_member(edit walkers, member(0, "Last", [])) fails Refusal.too_many_members
}

test "names that look the same are one name, whichever way they come in" {
  gap = each(" ", "  ", "\t", "\n", "\u{a0}", " \u{2009}")
  unseen = each("", "\u{ad}", "\u{200b}", "\u{200e}", "\u{202a}", "\u{feff}")
  var parts: List<Text> = [" ", "A", "nn", gap, gap, "LEE", " "]
  parts.insert(each(0..=7), unseen)
  twin = member(1, Name(parts.join("")), [])

  var walkers = outvoted_strollers()
  walkers.members[0].name = "Ann Lee"
  bo = copy walkers.members[1]
  expect add_member(edit walkers, twin) fails Refusal.name_taken
  expect replace_member(edit walkers, bo, twin) fails Refusal.name_taken
  file = json.encode(walkers).replace(`"Bo"`, json.quote(twin.name))
  expect club_file.read_club(file) fails club_file.Problem.listed_twice(_)
}

test "bookings may take the whole budget, but not a cent more, whichever edit would do it" {
  before = with_booked(outvoted_strollers(), ["Peak", "Ridge"])
  (ridge, lake) = (before.outings[1], before.outings[2])
  var walkers = copy before
  over = Refusal.overbooked(500_01, 500_00)
  extra = Outing { ..lake, cost: 50_01, is_booked: true }
  expect add_outing(edit walkers, extra) fails over
  expect replace_outing(edit walkers, lake, extra) fails over
  expect replace_and_clear_outing(edit walkers, lake, extra, ["Cy", "Di"]) fails over
  expect replace_outing(edit walkers, ridge, Outing { ..ridge, cost: 260_01 }) fails over
  expect set_details(edit walkers, before, "Cut", :euro, 449_99) fails Refusal.overbooked(
    450_00,
    449_99,
  )
  expect walkers == before

  set_details(edit walkers, before, "Cut", :euro, 450_00)
  replace_outing(edit walkers, ridge, Outing { ..ridge, cost: 200_00 })
  add_outing(edit walkers, Outing { ..extra, cost: 10_00 })
  expect booked_cost(walkers.outings) == walkers.budget
}

test "no edit books a date twice, though an outing that isn't booked may share it" {
  before = with_booked(outvoted_strollers(), ["Ridge", "Lake"])
  (lake, woods) = (before.outings[2], before.outings[3])
  var walkers = copy before
  expect add_outing(edit walkers, Outing { ..woods, is_booked: true }) fails Refusal.double_booked
  expect replace_outing(edit walkers, woods, Outing {
    ..woods,
    is_booked: true,
  }) fails Refusal.double_booked

  expect replace_outing(edit walkers, lake, Outing {
    ..lake,
    date: may(8),
  }) fails Refusal.double_booked

  expect walkers == before

  replace_outing(edit walkers, lake, Outing { ..lake, date: may(8), is_booked: false })
  expect walkers.outings.count(it => it.date == may(8)) == 3
}
