import test_tabs { css, open_tab }
import ./fixtures { booked_lake, outvoted_strollers }
import ./pages {
  add_outing, budget_field, fill_in_club, headline, open_club, pick, set_budget, slide, spending,
  the_slider, the_switch,
}

with test_tabs

test "a new budget and currency recount the same club" {
  tab = open_club(outvoted_strollers())
  tab.click("Budget")
  tab.type(budget_field, "570")
  tab.type("Currency", "euro")
  tab.click("Save")
  expect spending(tab) == "3 outings for €570 of €570"
}

test "a club can be built from nothing" {
  tab = open_tab("/")
  expect headline(tab) == "12 of 30 members have nothing to join"
  tab.click("Start your own club")
  fill_in_club(tab, "Tuesday Trampers", "300")
  tab.click("Save")
  expect headline(tab) == "Nobody has joined yet" and not tab.is_visible("Start your own club")

  add_outing(tab, "Caves", "2027-06-01", "250")

  tab.click("Add a member")
  tab.type("Name", "Flo")
  tab.click("Caves, Jun 1")
  tab.click("Save")
  tab.reload()
  expect headline(tab) == "Everyone has an outing to join"
  expect spending(tab) == "1 outing for $250 of $300"
}

test "a new name doesn't bring back the budget that another tab has since cut" {
  first = open_club(outvoted_strollers())
  first.click("Budget")
  first.type("Name", "Renamed")

  second = open_tab("/")
  set_budget(second, "200")

  first.click("Save")
  expect spending(second) == "2 outings for $200 of $200"
  expect first.has_text(css("dialog .alert"), "changed in another tab")
}

test "the budget can be cut to what's booked, but no further" {
  tab = open_club(booked_lake())
  set_budget(tab, "239.99")
  expect tab.texts(css("dialog .alert"))
    == ["What's booked would cost $240, which is more than a budget of $239.99."]
  tab.type(budget_field, "240")
  tab.click("Save")
  expect spending(tab) == "1 outing for $240 of $240"
}

test "a new club and the example each leave the slider and the switch as they are" {
  set_time_limit(120s)
  tab = open_tab("/")
  slide(tab, 100)
  tab.click(the_switch())
  pick(tab, "New club…")
  fill_in_club(tab, "Trampers", "300")
  tab.type("Currency", "franc")
  tab.click("Save")
  expect spending(tab) == "0 outings for Fr.0 of Fr.300"
  expect tab.value(the_slider) == "100" and tab.is_checked(the_switch())

  pick(tab, "Load the example")
  expect tab.is_visible("Replace Trampers?")
  tab.click("Replace")
  expect spending(tab) == "11 outings for $4,420 of $4,500"
}
