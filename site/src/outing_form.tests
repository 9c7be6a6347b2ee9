import test_tabs { BrowserTab, css, open_tab, role }
import ./fixtures { five_walkers }
import ./pages { headline, open_club, open_outing }

with test_tabs

fn fill_in(tab: BrowserTab, name: Str, date: Str, cost: Str) {
  tab.click("Add an outing")
  tab.type("Name", name)
  tab.type("Date", date)
  tab.type("Cost of the bus ($)", cost)
}

fn edit_outing(tab: BrowserTab, name: Str) {
  open_outing(tab, name)
  tab.click("Edit")
}

test "a new outing goes in its own month" {
  tab = open_club(five_walkers())
  fill_in(tab, " Caves ", "2028-05-06", "99.5")
  tab.type("Terrain", "summit")
  tab.click("Save")
  expect tab.attribute(css(".months > :last-child .outing"), "data-terrain") == "summit"
  expect tab.texts(css(".months h3")) == ["May 2027", "May 2028"]
  expect tab.texts(css(".months > :last-child :is(strong, .facts)"))
    == ["Caves", "$99.50 · 0 ticks"]
}

test "a form that's half filled or mistyped adds nothing" {
  set_time_limit(120s)
  tab = open_club(five_walkers())
  for (name, date, cost) in [
    ("  ", "2027-06-05", "10"),
    ("Caves", "", "10"),
    ("Caves", "2027-06-05", ""),
    ("Caves", "2027-06-05", "-1"),
    ("Caves", "2027-06-05", "ten"),
    ("Caves", "2027-06-05", "1000000.01"),
  ] {
    fill_in(tab, name, date, cost)
    tab.click("Save")
    tab.click("Cancel")
    expect tab.count(css(".outing")) == 4 and tab.is_disabled("Undo")
  }
}

test "an edited outing keeps its ticks, and the season is counted again" {
  tab = open_club(five_walkers())
  edit_outing(tab, "Lake")
  expect tab.value("Date") == "2027-05-15" and tab.value("Terrain") == "gentle"
  tab.type("Cost of the bus ($)", "50")
  tab.click("Save")
  expect tab.texts(css(".chosen strong")) == ["Peak", "Ridge", "Lake"]
}

test "a removed outing's ticks don't pass to a new one, and Undo brings them back" {
  tab = open_club(five_walkers())
  edit_outing(tab, "Peak")
  tab.click("Remove")
  fill_in(tab, "Caves", "2027-05-01", "10")
  tab.click("Save")
  expect tab.texts(css(".facts"))[0] == "$10 · 0 ticks"
  tab.click("Undo")
  tab.click("Undo")
  expect tab.texts(css(".facts"))[0] == "$240 · 3 ticks"
}

test "a form doesn't overwrite what another tab did meanwhile" {
  first = open_club(five_walkers())
  second = open_tab("/")
  edit_outing(first, "Lake")
  edit_outing(second, "Lake")
  second.type("Name", "Tarn")
  second.click("Save")
  first.click("Save")
  expect first.has_text(css("dialog .alert"), "changed in another tab")
  expect second.texts(css(".outing strong")).last() == "Tarn"
}
