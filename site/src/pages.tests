// Steps that the page tests share.
import json
import test_tabs { BrowserTab, TabStorageArea, css, open_tab, role }
import ./club { Club }

pub fn open_club(club: Club, percent: Int = 0) -> BrowserTab {
  tab = open_tab("/")
  tab.store(:unsent, "club", json.encode(club))
  slide(tab, percent)
  tab
}

pub fn slide(tab: BrowserTab, percent: Int) { tab.type("Budget in equal shares", "{percent}") }

pub fn the_switch() -> Text { role(:switch, "Spend what's left") }

pub fn open_topped_up(club: Club, percent: Int = 100) -> BrowserTab {
  tab = open_club(club, percent)
  tab.click(the_switch())
  tab
}

pub fn headline(tab: BrowserTab) -> Text { tab.texts(css(".finding")).join("") }

pub fn open_outing(tab: BrowserTab, name: Str) { tab.click(css(".outing strong", text: name)) }

pub fn spending(tab: BrowserTab) -> Text {
  tab.click("The season")
  tab.texts(css(".program h2")).join("")
}

pub fn book(tab: BrowserTab, name: Str) {
  open_outing(tab, name)
  tab.click("Edit")
  tab.click(css("dialog [type=checkbox]"))
  tab.click("Save")
}

pub fn add_member(tab: BrowserTab, name: Str) {
  tab.click("Members' ticks")
  tab.click("Add a member")
  tab.type("Name", name)
  tab.click("Save")
}

pub fn pick(tab: BrowserTab, item: Str) {
  tab.click("Club menu")
  tab.click(item)
}

pub fn choose_file(tab: BrowserTab, contents: [u8]) {
  tab.add_file("club.json", "application/json", contents)
  tab.type("Open a file", "club.json")
}

// A test can't kill the browser, so this takes back all that a kill may, and opens the page again.
pub fn crash(tab: BrowserTab) {
  for area in [TabStorageArea.local, :session, :device, :tab] {
    for key in tab.stored_keys(area) { tab.store(area, key, none, is_heard: false) }
  }

  tab.reload()
}
