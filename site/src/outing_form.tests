import json
import test_tabs { BrowserTab, css, open_tab }
import ./fixtures { booked_lake, may, outvoted_strollers, peak_ridge_and_woods, with_booked }
import ./pages {
  add_outing, book, edit_outing, fill_in_outing, open_club, remove_outing, spending, the_mark,
}

with test_tabs

test "a new outing goes in its own month" {
  tab = open_club(outvoted_strollers())
  fill_in_outing(tab, " Caves ", "2028-05-06", "99.5")
  tab.type("Terrain", "summit")
  tab.click("Save")
  expect tab.attribute(css(".months > :last-child .outing"), "data-terrain") == "summit"
  expect tab.texts(css(".months h3")) == ["May 2027", "May 2028"]
  expect tab.texts(css(".months > :last-child :is(strong, .facts)"))
    == ["Caves", "$99.50 · 0 ticks"]
}

test "a form that's half filled or mistyped adds nothing" {
  set_time_limit(120s)
  tab = open_club(outvoted_strollers())
  for (name, date, cost) in [
    ("  ", "2027-06-05", "10"),
    ("Caves", "", "10"),
    ("Caves", "2027-06-05", ""),
    ("Caves", "2027-06-05", "-1"),
    ("Caves", "2027-06-05", "ten"),
    ("Caves", "2027-06-05", "1000000.01"),
  ] {
    fill_in_outing(tab, name, date, cost)
    tab.click("Save")
    tab.click("Cancel")
    expect tab.count(css(".outing")) == 4 and tab.is_disabled("Undo")
  }
}

test "an outing with a new cost keeps its ticks, and the season is counted again" {
  tab = open_club(outvoted_strollers())
  edit_outing(tab, "Lake")
  expect tab.value("Date") == "2027-05-15" and tab.value("Terrain") == "gentle"
  tab.type("Cost of the bus ($)", "50")
  tab.click("Save")
  expect tab.texts(css(".chosen strong")) == ["Peak", "Ridge", "Lake"]
}

test "a removed outing's ticks don't pass to a new one, and Undo brings them back" {
  tab = open_club(outvoted_strollers())
  remove_outing(tab, "Peak")
  add_outing(tab, "Caves", "2027-05-01", "10")
  expect tab.texts(css(".facts"))[0] == "$10 · 0 ticks"
  tab.click("Undo")
  tab.click("Undo")
  expect tab.texts(css(".facts"))[0] == "$240 · 3 ticks"
}

test "a form doesn't overwrite what another tab did meanwhile" {
  first = open_club(outvoted_strollers())
  second = open_tab("/")
  edit_outing(first, "Lake")
  edit_outing(second, "Lake")
  second.type("Name", "Tarn")
  second.click("Save")
  first.click("Save")
  expect first.has_text(css("dialog .alert"), "changed in another tab")
  expect second.texts(css(".outing strong")).last() == "Tarn"
}

// Changes the woods to a summit on May 15, as far as the question.
fn move_woods() -> BrowserTab {
  tab = open_club(peak_ridge_and_woods(), percent: 100)
  edit_outing(tab, "Woods")
  tab.type("Date", "2027-05-15")
  tab.type("Terrain", "summit")
  tab.click("Save")
  tab
}

test "the ticks of a changed outing are kept or cleared, and one Undo takes it all back" {
  tab = move_woods()
  expect tab.texts(css(".question h2")) == ["Keep its 2 ticks?"]

  var changed = peak_ridge_and_woods()
  changed.outings[2] = Outing { ..changed.outings[2], date: may(15), terrain: :summit }
  answer = each("Keep ticks", "Clear ticks")
  if answer == "Clear ticks" {
    for at in [3, 4] { changed.members[at].ticks.clear() }
  }

  tab.click(answer)
  expect tab.count(css("dialog")) == 0
  expect tab.stored(:unsent, "club") == json.encode(changed)
  tab.click("Undo")
  expect tab.stored(:unsent, "club") == json.encode(peak_ridge_and_woods())
  expect tab.is_disabled("Undo")
}

test "backing out of the question saves nothing, and leaves the form as it was" {
  tab = move_woods()
  if each(true, false) { tab.click("Back") } else { tab.press("escape") }
  expect tab.count(css(".question")) == 0 and tab.value("Date") == "2027-05-15"
  expect tab.stored(:unsent, "club") == json.encode(peak_ridge_and_woods())
}

test "only a new date or terrain asks, and only if there are ticks" {
  set_time_limit(120s)
  (field, entry, ticks, titles) = each(
    ("Date", "2028-05-08", 2, "Keep its 2 ticks?"),
    ("Terrain", "gentle", 1, "Keep its 1 tick?"),
    ("Date", "2027-05-15", 0, ""),
    ("Name", "Copse", 2, ""),
    ("Cost of the bus ($)", "150", 2, ""),
  )
  var walkers = peak_ridge_and_woods()
  walkers.members.truncate(3 + ticks)
  tab = open_club(walkers)
  edit_outing(tab, "Woods")
  tab.type(field, entry)
  tab.click("Save")
  expect tab.texts(css(".question h2")).join("") == titles
  expect (tab.stored(:unsent, "club") == json.encode(walkers)) == (titles != "")
}

test "a tick that this tab hasn't heard of is asked about" {
  var unticked = peak_ridge_and_woods()
  unticked.members.truncate(3)
  tab = open_club(unticked)
  edit_outing(tab, "Woods")
  tab.type("Terrain", "summit")
  tab.store(:unsent, "club", json.encode(peak_ridge_and_woods()), is_heard: false)
  tab.click("Save")
  expect tab.is_visible("Keep its 2 ticks?")
}

test "a tick that another tab makes while the question is up isn't cleared" {
  tab = move_woods()
  var theirs = peak_ridge_and_woods()
  theirs.members[0].ticks.add(2)
  tab.store(:unsent, "club", json.encode(theirs), is_heard: each(true, false))
  tab.click("Clear ticks")
  expect tab.has_text(css("dialog .alert"), "changed in another tab")
  expect tab.stored(:unsent, "club") == json.encode(theirs)
}

test "the question opens at its title in a window that's too small for it" {
  tab = open_club(peak_ridge_and_woods())
  edit_outing(tab, "Woods")
  tab.type("Terrain", "summit")
  tab.resize(320, 200)
  tab.click("Save")
  expect tab.bounding_box(css(".question h2")).y >= tab.bounding_box(css("dialog:has(.question)")).y
}

test "booking asks nothing about ticks, one Undo takes it back, and it outlasts a reload" {
  set_time_limit(120s)
  tab = open_club(with_booked(booked_lake(), []), percent: 100)
  edit_outing(tab, "Lake")
  expect not tab.is_checked(the_mark())
  tab.click(the_mark())
  tab.click("Save")
  expect tab.count(css("dialog")) == 0 and tab.texts(css(".chosen strong")) == ["Peak", "Lake"]
  tab.click("Undo")
  expect tab.texts(css(".chosen strong")) == ["Peak", "Ridge"] and tab.is_disabled("Undo")

  book(tab, "Lake")
  tab.reload()
  expect tab.texts(css(".verdict"))[1] == "Already booked"
  expect tab.stored(:unsent, "club") == json.encode(booked_lake())
}

test "a new outing is booked only if it's marked" {
  tab = open_club(booked_lake())
  fill_in_outing(tab, "Caves", "2027-06-05", "360")
  is_booked = each(false, true)
  if is_booked { tab.click(the_mark()) }
  tab.click("Save")
  expect tab.texts(css(".verdict")).last()
    == if is_booked { "Already booked" } else { "Nobody ticked it" }
}

test "a booked outing can be changed, unbooked or removed" {
  set_time_limit(120s)
  tab = open_club(booked_lake(), percent: 100)
  edit_outing(tab, "Lake")
  tab.type("Cost of the bus ($)", "600")
  tab.click("Save")
  expect spending(tab) == "1 outing for $600 of $600"

  edit_outing(tab, "Lake")
  if each(true, false) {
    tab.click(the_mark())
    tab.click("Save")
  } else {
    tab.click("Remove")
  }

  expect tab.count(css("dialog")) == 0 and tab.texts(css(".chosen strong")) == ["Peak", "Ridge"]
}

test "a booked outing's new date asks about its ticks, and doesn't say that a share may pay" {
  tab = open_club(booked_lake())
  edit_outing(tab, "Lake")
  tab.type("Date", "2027-05-22")
  tab.click("Save")
  expect tab.has_text(
    css(".question"),
    "a member may be counted as going on a walk that they never saw.",
  )
  tab.click("Clear ticks")
  expect tab.texts(css(".facts, .verdict"))[4..] == ["$240 · 0 ticks", "Already booked"]
}

test "a booking that doesn't fit is refused, before any question about ticks" {
  set_time_limit(120s)
  (date, cost, reason) = each(
    ("2027-05-08", "150", "Another outing is already booked for that date."),
    (
      "2027-05-22",
      "360.01",
      "What's booked would cost $600.01, which is more than a budget of $600.",
    ),
  )
  tab = open_club(booked_lake())
  edit_outing(tab, "Ridge")
  tab.type("Date", date)
  tab.type("Cost of the bus ($)", cost)
  tab.click(the_mark())
  tab.click("Save")
  expect tab.texts(css("dialog .alert")) == [reason] and tab.count(css(".question")) == 0
  expect tab.stored(:unsent, "club") == json.encode(booked_lake()) and tab.is_disabled("Undo")
}

test "two tabs can't book one date between them" {
  tab = open_club(outvoted_strollers())
  edit_outing(tab, "Woods")
  tab.click(the_mark())
  theirs = json.encode(with_booked(outvoted_strollers(), ["Ridge"]))
  tab.store(:unsent, "club", theirs, is_heard: each(true, false))
  tab.click("Save")
  expect tab.has_text(css("dialog .alert"), "already booked for that date")
  expect tab.stored(:unsent, "club") == theirs
}
