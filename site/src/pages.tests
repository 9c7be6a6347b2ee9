// Steps that the page tests share.
import json
import test_tabs { BrowserTab, css, open_tab }
import ./club { Club }

pub fn open_club(club: Club, percent: Int = 0) -> BrowserTab {
  tab = open_tab("/")
  tab.store(:unsent, "club", json.encode(club))
  slide(tab, percent)
  tab
}

pub fn slide(tab: BrowserTab, percent: Int) { tab.type("Budget in equal shares", "{percent}") }

pub fn headline(tab: BrowserTab) -> Text { tab.texts(css(".finding")).join("") }

pub fn open_outing(tab: BrowserTab, name: Str) { tab.click(css(".outing strong", text: name)) }

pub fn pick(tab: BrowserTab, item: Str) {
  tab.click("Club menu")
  tab.click(item)
}

pub fn choose_file(tab: BrowserTab, contents: [u8]) {
  tab.add_file("club.json", "application/json", contents)
  tab.type("Open a file", "club.json")
}
