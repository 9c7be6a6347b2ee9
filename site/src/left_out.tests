import test_tabs { css, open_tab }
import time
import ./club { Club, Name }
import ./example
import ./fixtures {
  member, outing, outvoted_strollers, peak_and_lake, rival_top_ups, rival_weekends, with_booked,
}
import ./pages { headline, open_club, open_topped_up, spending, the_switch }

with test_tabs

test "those left out are named, with what they wanted" {
  var walkers = outvoted_strollers()
  walkers.members.push(member(5, "Flo", []))
  tab = open_club(walkers)
  expect tab.texts(css(".person b")) == ["Di", "Ed", "Flo"]
  expect tab.texts(css(".person small")) == ["Wanted Lake", "Wanted Woods", "Ticked nothing"]
}

test "the first three outings that someone wanted are named in full, and the rest are counted" {
  set_time_limit(120s)
  tab = open_tab("/")
  line = css(".left-out li:first-child small")
  expect tab.texts(css(".person b"))[0] == "Bea Okafor"
  expect tab.texts(line) == ["Wanted Bluebell Wood, Mirror Lake, Abbey Towpath, and 1 more"]
  for width in [1280, 360] {
    tab.resize(width, 740)
    expect not tab.overflows_horizontally(line)
      and not tab.overflows_horizontally(css(".left-out ul"))
  }
}

test "what someone wanted is in order of date" {
  var walkers = Club { ..outvoted_strollers(), budget: 0 }
  walkers.members = [member(0, "Ann", [3, 2, 1, 0]), member(1, "Bo", [2, 3, 0])]
  expect open_club(walkers).texts(css(".person small"))
    == ["Wanted Peak, Ridge, Woods, and 1 more", "Wanted Peak, Woods, and Lake"]
}

test "the slider and the budget that are suggested do what they promise" {
  // The vote needs $570 to add the lake, so a raise of 10% isn't enough.
  tab = open_club(outvoted_strollers())
  expect tab.texts(css(".suggestion b")) == ["Slide to 15% in shares", "Raise the budget to $600"]
  expect tab.texts(css(".suggestion small")) == ["Leaves 1 out", "Leaves 1 out"]
  tab.click(css(".suggestion b", text: "Raise the budget to $600"))
  expect tab.texts(css(".person b")) == ["Ed"]

  tab.click("Undo")
  tab.click(css(".suggestion b", text: "Slide to 15% in shares"))
  expect tab.texts(css(".person b")) == ["Ed"]
}

test "a setting that would take everyone says so" {
  tab = open_club(rival_weekends(17, 400_00))
  expect tab.texts(css(".suggestion small"))[0] == "Leaves nobody out"
  tab.click(css(".suggestion", showing: "Slide"))
  expect tab.is_visible("Nobody. Every member is on a bus this season.")
}

test "an outing that lost its date can be moved to the next free week" {
  tab = open_club(Club { ..outvoted_strollers(), budget: 650_00 })
  expect tab.texts(css(".person b")) == ["Ed"]
  expect tab.texts(css(".caveat")) == ["Counts on the 1 member who ticked it still coming"]
  tab.click(css(".suggestion b", text: "Move Woods to May 22"))
  expect tab.count(css("dialog")) == 0
  expect headline(tab) == "Everyone has an outing to join"
  expect tab.texts(css(".chosen strong")) == ["Peak", "Ridge", "Lake", "Woods"]
}

test "a move says which of four Strolls it moves" {
  set_time_limit(120s)
  var rivals = rival_weekends(17, 400_00)
  rivals.outings = rivals.calendar()
  tab = open_club(rivals)
  expect tab.texts(css(".suggestion:has(.caveat) b")) == ["Move Stroll from May 1 to May 29"]
  tab.click(css(".suggestion", showing: "Move"))
  expect spending(tab) == "5 outings for $2,400 of $4,500"
  expect headline(tab) == "Everyone has an outing to join"
}

// Ridge has the date that Woods wants, Peak is chosen, and nobody ticked Caves.
test "a move gives its outing's date just when any other has that name, however it's spelled" {
  set_time_limit(300s)
  var walkers = Club { ..outvoted_strollers(), budget: 650_00 }
  walkers.outings.push(outing(4, "Caves", 29, 10_00))
  (spelling, is_namesake) = each(("Woods", true), ("wOODS \u{200b} ", true), ("Woods End", false))
  renamed = each("Ridge", "Peak", "Caves")
  year = each("", ", 2027")
  if year != "" {
    walkers.outings[4].date = time.Date.of(2028, 5, 29) else panic("no such day")
  }

  at = walkers.outings.find_where(it => it.name == renamed) else panic("no such outing")
  walkers.outings[at].name = Name(spelling)

  origin: Text = if is_namesake { " from May 8{year}" } else { "" }
  expect open_club(walkers).texts(css(".suggestion:has(.caveat) b"))
    == ["Move Woods{origin} to May 22{year}"]
}

test "a move gives no date when it's only other outings that share a name" {
  var walkers = Club { ..outvoted_strollers(), budget: 650_00 }
  walkers.outings[0].name = "Ridge"
  expect open_club(walkers).texts(css(".suggestion:has(.caveat) b")) == ["Move Woods to May 22"]
}

test "an outing that lost its date to a booked one is moved, and the booked one stays" {
  tab = open_club(Club { ..with_booked(outvoted_strollers(), ["Ridge"]), budget: 650_00 })
  expect tab.texts(css(".suggestion :is(b, small:first-of-type)"))
    == ["Move Woods to May 22", "Leaves nobody out"]
  tab.click(css(".suggestion"))
  expect tab.texts(css(".chosen strong")) == ["Peak", "Ridge", "Lake", "Woods"]
  expect tab.texts(css(".verdict"))[1] == "Already booked"
}

test "nothing is suggested if nothing would help" {
  tab = open_club(Club { ..outvoted_strollers(), budget: 1_00 })
  expect tab.count(css(".person")) == 5 and tab.count(css(".suggestion")) == 0
}

// Five members outvote Ann and Bo, who ticked the lake and the dear outings entered before it.
fn all_on_one_date(dear: [Name]) -> Club {
  var outings: List<club.Outing> = [outing(0, "Peak", 1, 400_00)]
  for name in dear { outings.push(outing(outings.size, name, 1, 450_00)) }
  outings.push(outing(outings.size, "Lake", 1, 50_00))
  wanted = outings[1..].map(it => it.id)
  Club {
    name: "One Date",
    budget: 500_00,
    outings,
    members: List.filled_by(5, id => member(id, "Climber {id}", [0]))
      + [member(5, "Ann", wanted), member(6, "Bo", wanted)],
  }
}

test "only three moves are tried, so a fourth that would take everyone isn't suggested" {
  tab = open_club(all_on_one_date(["A", "B", "C"]))
  expect tab.texts(css(".person b")) == ["Ann", "Bo"] and tab.count(css(".suggestion")) == 0

  without_c = open_club(all_on_one_date(["A", "B"]))
  expect without_c.texts(css(".suggestion :is(b, small:first-of-type)"))
    == ["Move Lake to May 8", "Leaves nobody out"]
  without_c.click(css(".suggestion"))
  expect headline(without_c) == "Everyone has an outing to join"
}

// The vote can pay for the peak, but the lake has one more tick and costs $30 too much.
fn peak_or_lake(climbers: [Name]) -> Club {
  Club {
    name: "Peak or Lake",
    budget: 300_00,
    outings: [outing(0, "Peak", 1, 300_00), outing(1, "Lake", 8, 330_00)],
    members: List.filled_by(climbers.size * 2 + 1, id => {
      if climbers.get(id) is some(name) {
        member(id, name, [0])
      } else {
        member(id, "Stroller {id}", [1])
      }
    }),
  }
}

test "a suggested budget names the first three that it would newly leave out, and counts the rest" {
  climbers: List<Name> = ["Ann", "Zed", "Mo", "Bea", "Cal"]
  (count, named) = each(
    (1, "Ann"),
    (3, "Ann, Zed, and Mo"),
    (4, "Ann, Zed, Mo, and 1 more"),
    (5, "Ann, Zed, Mo, and 2 more"),
  )
  tab = open_club(peak_or_lake(climbers[..count]))
  expect tab.texts(css(".suggestion :is(b, small)"))
    == ["Raise the budget to $330", "Leaves {count} out", "{named} would be newly left out"]
  tab.click(css(".suggestion"))
  expect tab.texts(css(".person b")) == climbers[..count].map(it => Text(it))
}

test "a suggested setting names those that it would newly leave out, but not those who already are" {
  // At 100%, Ed's share buys the woods. The vote takes the ridge if its pot is at least $450.
  tab = open_club(
    Club {
      name: "One Date",
      budget: 500_00,
      outings: [outing(0, "Ridge", 8, 450_00), outing(1, "Woods", 8, 80_00)],
      members: [
        member(0, "Ann", [0]),
        member(1, "Bo", [0]),
        member(2, "Di", []),
        member(3, "Ed", [1]),
      ],
    },
    percent: 100,
  )
  expect tab.texts(css(".person b")) == ["Ann", "Bo", "Di"]
  expect tab.texts(css(".suggestion:first-of-type :is(b, small)"))
    == ["Slide to 10% in shares", "Leaves 2 out", "Ed would be newly left out"]
}

test "a suggested move names those that it would newly leave out" {
  // On a date of its own, the woods take the money that paid for the lake.
  var walkers = Club {
    name: "Tight",
    budget: 200_00,
    outings: [
      outing(0, "Ridge", 8, 100_00), outing(1, "Woods", 8, 100_00), outing(2, "Lake", 1, 100_00),
    ],
  }

  for id, ticked in [0, 0, 0, 1, 1, 2] { walkers.members.push(member(id, "Member {id}", [ticked])) }
  tab = open_club(walkers)
  expect tab.texts(css(".suggestion:has(.caveat) :is(b, small)")) == [
    "Move Woods to May 15",
    "Leaves 1 out",
    "Member 5 would be newly left out",
    "Counts on the 2 members who ticked it still coming",
  ]
}

test "with the switch on, a suggested budget counts on top-ups" {
  // Cy's share of $330 wouldn't pay for the lake, but the $210 that the peak leaves does.
  tab = open_topped_up(peak_and_lake(lake_cost: 180_01))
  expect tab.texts(css(".suggestion :is(b, small)"))
    == ["Raise the budget to $330", "Leaves nobody out"]
  tab.click(css(".suggestion"))
  expect headline(tab) == "Everyone has an outing to join"
}

test "with the switch on, a suggested setting counts on top-ups" {
  // At 40%, five members have an outing only through a top-up, and none is named as losing theirs.
  tab = open_topped_up(example.ramblers(), percent: each(0, 45))
  expect tab.texts(css(".suggestion:first-of-type :is(b, small)"))
    == ["Slide to 40% in shares", "Leaves nobody out"]
}

test "spending what's left is suggested, with how many it would still leave out" {
  (walkers, promise, remaining) = each(
    (peak_and_lake(), "Leaves nobody out", 0),
    (rival_top_ups(woods_day: 8), "Leaves 1 out", 1),
  )
  tab = open_club(walkers, percent: 100)
  expect tab.texts(css(".suggestion:first-of-type :is(b, small)")) == ["Spend what's left", promise]
  tab.click(css(".suggestion", showing: "Spend"))
  expect tab.is_checked(the_switch()) and tab.count(css(".person")) == remaining
  expect tab.count(css(".suggestion"), showing: "Spend") == 0
}

test "spending what's left isn't suggested unless it would leave fewer out" {
  // A top-up would buy the ridge, but only for those who have the peak.
  var without_woods = rival_top_ups(woods_day: 8)
  without_woods.outings.truncate(2)
  tab = open_club(each(peak_and_lake(lake_cost: 180_01), without_woods), percent: 100)
  expect tab.count(css(".person")) > 0 and tab.count(css(".suggestion"), showing: "Spend") == 0
}
