import test_tabs { css }
import ./club { Club }
import ./fixtures { five_walkers }
import ./pages { open_club, slide }

with test_tabs

test "the calendar lists every outing by date, with its cost and its ticks" {
  tab = open_club(five_walkers())
  expect tab.texts(css(".months h3")) == ["May 2027"]
  expect tab.texts(css(".outing strong")) == ["Peak", "Ridge", "Woods", "Lake"]
  expect tab.texts(css(".when")) == ["Sat, May 1", "Sat, May 8", "Sat, May 8", "Sat, May 15"]
  expect tab.texts(css(".facts"))
    == ["$240 · 3 ticks", "$210 · 3 ticks", "$80 · 1 tick", "$120 · 2 ticks"]
}

test "each outing says why it was chosen or wasn't, and the spending adds up" {
  tab = open_club(five_walkers(), percent: 60)
  expect tab.texts(css(".chosen strong")) == ["Woods", "Lake"]
  expect tab.texts(css(".verdict"))
    == ["Not enough money", "Woods has the date", "Paid by the vote", "Paid from shares"]
  expect tab.texts(css(".program h2")) == ["2 outings for $200 of $500"]
  expect tab.texts(css(".spending p span"))
    == ["$80 by the vote", "$120 from shares", "$300 unspent"]
  expect tab.has_text(css(".spending small"), "$180 of what's unspent is in shares")
  expect tab.attribute(css(".gauge .by-vote"), "style") == "width: 16%;"
  expect tab.attribute(css(".gauge .by-shares"), "style") == "width: 24%;"

  slide(tab, 100)
  expect tab.texts(css(".chosen strong")) == ["Ridge", "Lake"]
}

test "with no members nothing is chosen" {
  tab = open_club(Club { ..five_walkers(), members: [] })
  expect tab.texts(css(".verdict")) == List.filled(4, "Nobody ticked it")
  expect tab.texts(css(".program h2")) == ["0 outings for $0 of $500"]
}
