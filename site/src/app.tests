import test_tabs { css }
import ./fixtures { five_walkers }
import ./pages { open_club }

with test_tabs

test "every part fits a phone, even with the longest names and the largest budget" {
  var walkers = five_walkers()
  long = "W".repeat(60)
  (walkers.name, walkers.budget) = (long, 1_000_000_00)
  walkers.outings[1].name = long
  walkers.members[4].name = long
  tab = open_club(walkers, percent: 50)
  tab.resize(360, 740)
  for shown in Part.all {
    tab.click(shown.label)
    expect not tab.overflows_horizontally(css("html"))
  }
}

test "the page survives random use" {
  set_time_limit(120s)
  open_club(five_walkers(), percent: each(0, 100)).run_random_steps(60)
}
