// Steps and readings that the page tests share.
import json
import test_tabs { BrowserTab, TabStorageArea, css, open_tab, role }
import ./club { Club }

pub const the_slider = "Budget in equal shares"
pub const budget_field = "Bus budget for the season"

pub fn the_switch() -> Text { role(:switch, "Spend what's left") }
pub fn the_mark() -> Text { role(:checkbox, "Already booked") }

pub fn open_club(club: Club, percent: Int = 0) -> BrowserTab {
  tab = open_tab("/")
  tab.store(:unsent, "club", json.encode(club))
  slide(tab, percent)
  tab
}

pub fn open_topped_up(club: Club, percent: Int = 100) -> BrowserTab {
  tab = open_club(club, percent)
  tab.click(the_switch())
  tab
}

pub fn slide(tab: BrowserTab, percent: Int) { tab.type(the_slider, "{percent}") }

pub fn headline(tab: BrowserTab) -> Text { tab.texts(css(".finding")).join("") }

// The program's heading, such as "2 outings for $200 of $500".
pub fn spending(tab: BrowserTab) -> Text {
  tab.click("The season")
  tab.texts(css(".program h2")).join("")
}

pub fn has_warning(tab: BrowserTab) -> Bool { tab.count(css("main > .alert")) > 0 }
pub fn is_asking(tab: BrowserTab) -> Bool { tab.count(css("main > .alert"), showing: "Which") > 0 }

// The club's form has to be open, and is left unsaved.
pub fn fill_in_club(tab: BrowserTab, name: Str, budget: Str) {
  tab.type("Name", name)
  tab.type(budget_field, budget)
}

pub fn set_budget(tab: BrowserTab, budget: Str) {
  tab.click("Budget")
  tab.type(budget_field, budget)
  tab.click("Save")
}

// Opens the form for a new outing, and leaves it unsaved.
pub fn fill_in_outing(tab: BrowserTab, name: Str, date: Str, cost: Str) {
  tab.click("Add an outing")
  tab.type("Name", name)
  tab.type("Date", date)
  tab.type("Cost of the bus ($)", cost)
}

pub fn add_outing(tab: BrowserTab, name: Str, date: Str, cost: Str) {
  fill_in_outing(tab, name, date, cost)
  tab.click("Save")
}

pub fn open_outing(tab: BrowserTab, name: Str) { tab.click(css(".outing strong", text: name)) }

pub fn edit_outing(tab: BrowserTab, name: Str) {
  open_outing(tab, name)
  tab.click("Edit")
}

pub fn remove_outing(tab: BrowserTab, name: Str) {
  edit_outing(tab, name)
  tab.click("Remove")
}

pub fn book(tab: BrowserTab, name: Str) {
  edit_outing(tab, name)
  tab.click(the_mark())
  tab.click("Save")
}

pub fn add_member(tab: BrowserTab, name: Str) {
  tab.click("Members' ticks")
  tab.click("Add a member")
  tab.type("Name", name)
  tab.click("Save")
}

pub fn pick(tab: BrowserTab, item: Str) {
  tab.click("Club menu")
  tab.click(item)
}

pub fn choose_file(tab: BrowserTab, contents: [u8]) {
  tab.add_file("club.json", "application/json", contents)
  tab.type("Open a file", "club.json")
}

// A test can't kill the browser, so this takes back all that a kill may, and opens the page again.
pub fn crash(tab: BrowserTab) {
  for area in [TabStorageArea.local, :session, :device, :tab] {
    for key in tab.stored_keys(area) { tab.store(area, key, none, is_heard: false) }
  }

  tab.reload()
}
