import test_tabs { css, open_tab }
import ./club { Club }
import ./fixtures {
  booked_lake, booked_picnic, outing, outvoted_strollers, peak_and_lake, rival_weekends,
}
import ./pages {
  headline, open_club, open_topped_up, pick, set_budget, slide, spending, the_switch,
}

with test_tabs

test "the calendar lists every outing by date, with its cost and its ticks" {
  tab = open_club(outvoted_strollers())
  expect tab.texts(css(".months h3")) == ["May 2027"]
  expect tab.texts(css(".outing strong")) == ["Peak", "Ridge", "Woods", "Lake"]
  expect tab.texts(css(".when")) == ["Sat, May 1", "Sat, May 8", "Sat, May 8", "Sat, May 15"]
  expect tab.texts(css(".facts"))
    == ["$240 · 3 ticks", "$210 · 3 ticks", "$80 · 1 tick", "$120 · 2 ticks"]
}

test "each outing says why it was chosen or wasn't, and the spending adds up" {
  tab = open_club(outvoted_strollers(), percent: 60)
  expect tab.texts(css(".chosen strong")) == ["Woods", "Lake"]
  expect tab.texts(css(".verdict"))
    == ["Not enough money", "Woods has the date", "Paid by the vote", "Paid from shares"]
  expect spending(tab) == "2 outings for $200 of $500"
  expect tab.texts(css(".spending p span"))
    == ["$80 by the vote", "$120 from shares", "$300 unspent"]
  expect tab.has_text(css(".spending small"), "$180 of what's unspent is in shares")
  expect tab.attribute(css(".gauge .by-vote"), "style") == "width: 16%;"
  expect tab.attribute(css(".gauge .by-shares"), "style") == "width: 24%;"

  slide(tab, 100)
  expect tab.texts(css(".chosen strong")) == ["Ridge", "Lake"]
}

test "with no members nothing is chosen" {
  tab = open_club(Club { ..outvoted_strollers(), members: [] })
  expect tab.texts(css(".verdict")) == List.filled(4, "Nobody ticked it")
  expect spending(tab) == "0 outings for $0 of $500"
}

test "the switch spends what's left, and shows that sum apart from the shares'" {
  tab = open_club(peak_and_lake(), percent: 100)
  expect not tab.is_checked(the_switch())
  expect tab.texts(css(".verdict")) == ["Paid from shares", "Not enough money"]
  expect tab.has_text(css(".spending"), "$180 of what's unspent is in shares")

  // The balances still come to $180.
  tab.click(the_switch())
  expect tab.texts(css(".verdict")) == ["Paid from shares", "Paid with a top-up"]
  expect spending(tab) == "2 outings for $270 of $300"
  expect tab.texts(css(".spending p span"))
    == ["$0 by the vote", "$120 from shares", "$150 with top-ups", "$30 unspent"]
  expect tab.attribute(css(".gauge .by-shares"), "style") == "width: 40%;"
  expect tab.attribute(css(".gauge .by-top-ups"), "style") == "width: 50%;"
  expect not tab.screen().contains("$180")

  tab.click(the_switch())
  expect spending(tab) == "1 outing for $120 of $300"
}

test "the mountain, the table and the copied program follow the switch" {
  tab = open_topped_up(peak_and_lake())
  expect headline(tab) == "Everyone has an outing to join"
  expect tab.texts(css(".camps strong")) == ["0", "3", "0", "0", "0", "0", "0"]
  tab.click("Members' ticks")
  expect tab.texts(css("th.chosen b")) == ["Peak", "Lake"]
  expect tab.texts(css(".joinable")) == ["1", "1", "1"]
  pick(tab, "Copy the program")
  expect tab.copied()
    == "Three Friends: $270 of $300\n\nSat, May 1, 2027: Peak ($120)\nAnn, Bo\n\nSat, May 8, 2027: Lake ($150)\nCy\n"
}

test "the switch outlasts a reload and Undo, and is the same in another tab" {
  tab = open_club(peak_and_lake(), percent: 100)
  other = open_tab("/")
  set_budget(tab, "310")
  tab.click(the_switch())
  tab.click("Undo")
  expect tab.is_checked(the_switch()) and tab.is_disabled("Undo")

  tab.reload()
  for shown in [tab, other] {
    expect shown.is_checked(the_switch())
    expect spending(shown) == "2 outings for $270 of $300"
  }
}

test "a booked outing's card says so, and its sum stands apart in the spending" {
  tab = open_club(booked_lake(), percent: 100)
  expect tab.texts(css(".chosen strong")) == ["Peak", "Lake"]
  expect tab.texts(css(".verdict")) == ["Paid from shares", "Already booked", "Not enough money"]
  expect spending(tab) == "2 outings for $440 of $600"
  expect tab.texts(css(".spending p span"))
    == ["$240 booked", "$0 by the vote", "$200 from shares", "$160 unspent"]
  expect tab.attribute(css(".gauge .by-booking"), "style") == "width: 40%;"
  expect headline(tab) == "Everyone has an outing to join"
  expect tab.texts(css(".camps strong")) == ["0", "4", "0", "0", "0", "0", "0"]

  slide(tab, 50)
  tab.click(the_switch())
  expect tab.texts(css(".spending p span"))
    == ["$240 booked", "$150 by the vote", "$0 from shares", "$200 with top-ups", "$10 unspent"]
}

test "the booked sum is shown even if it's nothing" {
  var walkers = booked_lake()
  walkers.outings[1].cost = 0
  expect open_club(walkers).texts(css(".sums .by-booking")) == ["$0 booked"]
}

test "the table and the copied program have a booked outing that nobody ticked" {
  tab = open_club(booked_picnic(), percent: 100)
  expect spending(tab) == "2 outings for $220 of $500"
  expect tab.texts(css(".person b")) == ["Cy"]
  pick(tab, "Copy the program")
  expect tab.copied()
    == "Picnickers: $220 of $500\n\nSat, May 1, 2027: Picnic ($100)\nNobody ticked it\n\nSat, May 8, 2027: Peak ($120)\nAnn, Bo\n"

  tab.click("Members' ticks")
  expect tab.texts(css("th.chosen b")) == ["Picnic", "Peak"]
  tab.click("Cy: Picnic, May 1")
  expect tab.texts(css(".joinable")) == ["1", "1", "1"]
}

test "once a booked picnic takes everyone, the majority has every other date" {
  var rivals = rival_weekends(17, 400_00)
  april_24 = time.Date.of(2027, 4, 24) else panic("no such day")
  rivals.outings.push(Outing { ..outing(8, "Picnic", 1, 300_00), date: april_24, is_booked: true })
  for at in 0..rivals.members.size { rivals.members[at].ticks.add(8) }

  tab = open_club(rivals, percent: 100)
  expect tab.texts(css(".chosen strong")) == ["Picnic", "Summit", "Summit", "Summit", "Summit"]
  expect spending(tab) == "5 outings for $2,300 of $4,500"
  expect headline(tab) == "Everyone has an outing to join"
}
