import test_tabs { css, open_tab, wait }
import ./club { Club, max_members, max_outings }
import ./example
import ./fixtures { booked_lake, may, member, outing, outvoted_strollers, with_booked }
import ./pages { headline, open_club, set_budget, slide, spending, the_slider, the_switch }

with test_tabs

test "the slider moves money from the vote to the shares" {
  tab = open_club(outvoted_strollers())
  expect headline(tab) == "2 of 5 members have nothing to join"
  expect tab.texts(css(".slider strong")) == ["$500", "$0"]

  slide(tab, 60)
  expect headline(tab) == "2 of 5 members have nothing to join"
  expect tab.texts(css(".slider strong")) == ["$200", "$300"]
  expect tab.texts(css(".slider p small")) == ["40%, most ticks first", "60%, $60 a member"]

  slide(tab, 100)
  expect headline(tab) == "1 of 5 members has nothing to join"
}

test "the slider stays where it was after a reload" {
  tab = open_club(outvoted_strollers(), percent: 35)
  tab.reload()
  expect tab.value(the_slider) == "35"
}

test "a bar shows who each setting leaves out, and a click on it moves the slider" {
  // At 20%, shares of $20 buy nothing, and the vote's $400 takes the ridge and the lake.
  // The woods have a date of their own here, so that at 100% the shares take everyone.
  var walkers = outvoted_strollers()
  walkers.outings[3].date = may(22)
  tab = open_club(walkers)
  for (percent, left_out, height) in [(0, "2", "28px"), (20, "1", "15px"), (100, "0", "2px")] {
    expect tab.texts("{percent}% in shares") == [left_out]
    bar = css("[aria-label='{percent}% in shares'] .bar")
    expect tab.attribute(bar, "style") == "height: {height};"
  }

  tab.click("20% in shares")
  expect tab.value(the_slider) == "20"
  expect headline(tab) == "1 of 5 members has nothing to join"
}

test "the bars follow the switch" {
  tab = open_tab("/")
  bars_when_off = tab.texts(css(".forecast button"))
  tab.click(the_switch())
  expect tab.texts(css(".forecast button"))
    == ["12", "3", "3", "1", "1", "1", "1", "1", "0", "1"] + List<Text>.filled(11, "0")

  tab.click(the_switch())
  expect tab.texts(css(".forecast button")) == bars_when_off and bars_when_off[8] == "5"
}

test "the slider divides what the booked outings leave" {
  tab = open_club(booked_lake(), percent: 100)
  expect tab.texts(css(".slider strong")) == ["$0", "$360"] and tab.is_visible("100%, $90 a member")
  slide(tab, 50)
  expect tab.texts(css(".slider strong")) == ["$180", "$180"]
    and tab.is_visible("50%, $45 a member")
}

test "the example's seasons and bars count on Seal Cove once it's booked" {
  set_time_limit(120s)
  tab = open_club(with_booked(example.ramblers(), ["Seal Cove"]))
  expect tab.texts(css(".slider strong")) == ["$4,170", "$0"]
  expect spending(tab) == "9 outings for $4,480 of $4,500"
  expect tab.texts(css(".person b")) == ["Elsa Lind", "Mo Haddad", "Tess Walsh"]

  slide(tab, 100)
  expect tab.is_visible("100%, $139 a member") and tab.texts(css(".person b")) == ["Elsa Lind"]
  expect spending(tab) == "9 outings for $3,630 of $4,500"
  expect tab.texts(css(".forecast button")).join(" ") == "3 9 3 9 9 3 3 2 3 2 2 3 2 2 2 0 0 1 0 1 1"
}

test "the largest club's bars catch up with its last change" {
  set_time_limit(120s)

  // Each outing has five supporters, and shares its date with one other.
  tab = open_club(Club {
    name: "Largest",
    budget: 1000_00,
    outings: List.filled_by(max_outings, id => outing(id, "Walk {id}", id / 2 + 1, 100_00)),
    members: List.filled_by(max_members, id => member(id, "Member {id}", [id % max_outings])),
  })

  wait(1s)
  for budget in ["2000", "6000"] { set_budget(tab, budget) }

  expect headline(tab) == "150 of 300 members have nothing to join"
  expect tab.count(css(".forecast.stale")) == 1
  wait(1s)
  bars = tab.texts(css(".forecast:not(.stale) button"))
  expect bars.size == 21 and (bars[0], bars[19], bars[20]) == ("150", "285", "150")
}
