import json
import test_tabs { BrowserTab, TabStorageArea, css, open_blank_tab, open_tab }
import ./fixtures { five_walkers, peak_ridge_and_woods }
import ./pages {
  add_outing, book, choose_file, crash, edit_outing, fill_in_club, headline, open_club, open_outing,
  pick, remove_outing, slide, spending, the_slider, the_switch,
}

with test_tabs

// Every way to write over a part of the club.
table Overwrite | has_dialog: Bool {
  tick          | false
  move          | false
  raise         | false
  details       | true
  edit_outing   | true
  keep_ticks    | true
  clear_ticks   | true
  remove_outing | true
  edit_member   | true
  remove_member | true
  new_club      | true
  load_example  | true
  open_file     | true
}

// Takes every step but the last, and returns what's left to click.
fn begin(overwrite: Overwrite, has_unsaved: Bool = false) -> (BrowserTab, Text) {
  var walkers = five_walkers()
  if overwrite == :move { walkers.budget = 650_00 }
  tab = open_club(walkers)
  if has_unsaved { rename_unsaved(tab) }
  match overwrite {
    :tick => tab.click("Members' ticks")
    :move | :raise => {}
    :details => tab.click("Budget")
    :edit_outing | :remove_outing => edit_outing(tab, "Lake")
    :keep_ticks | :clear_ticks => {
      edit_outing(tab, "Lake")
      tab.type("Terrain", "summit")
      tab.click("Save")
    }
    :edit_member | :remove_member => tab.click("Ed: 0 outings")
    :new_club => {
      pick(tab, "New club…")
      fill_in_club(tab, "Trampers", "1")
    }
    :load_example => pick(tab, "Load the example")
    :open_file => choose_file(tab, json.encode(five_walkers()))
  }

  last_click: Text = match overwrite {
    :tick => "Ed: Peak, May 1"
    :move => css(".suggestion", showing: "Move")
    :raise => css(".suggestion", showing: "Raise")
    :details | :edit_outing | :edit_member | :new_club => "Save"
    :keep_ticks => "Keep ticks"
    :clear_ticks => "Clear ticks"
    :remove_outing | :remove_member => "Remove"
    :load_example | :open_file => "Replace"
  }

  (tab, last_click)
}

fn rename_unsaved(tab: BrowserTab) {
  tab.set_storage_full(true)
  tab.click("Budget")
  tab.type("Name", "Five Unsaved Walkers")
  tab.click("Save")
  tab.set_storage_full(false)
}

fn changed_throughout() -> Club {
  walkers = five_walkers()
  Club {
    name: "Renamed",
    currency: :euro,
    budget: 900_00,
    outings: walkers.outings.map(it => club.Outing { ..it, cost: 1_00 }),
    members: walkers.members.map(it => club.Member { ..it, name: "{it.name} Lee" }),
  }
}

test "no change writes over what another tab has saved since it was begun" {
  set_time_limit(300s)
  overwrite = each(Overwrite.all)
  is_heard = overwrite.has_dialog and each(true, false)
  (tab, last_click) = begin(overwrite)
  theirs = json.encode(changed_throughout())
  tab.store(:unsent, "club", theirs, is_heard: is_heard)
  tab.click(last_click)
  expect tab.stored(:unsent, "club") == theirs
  expect tab.screen().contains("changed in another tab") == overwrite.has_dialog
}

test "after a failed save, no change writes over what another tab has saved since" {
  set_time_limit(300s)
  (tab, last_click) = begin(each(Overwrite.all), has_unsaved: true)
  theirs = json.encode(changed_throughout())
  tab.store(:unsent, "club", theirs, is_heard: each(true, false))
  tab.click(last_click)
  expect tab.stored(:unsent, "club") == theirs
  expect tab.has_text(css("main > .alert"), "Which do you want to keep?")
}

test "a tab that still shows the example asks before it replaces another tab's club" {
  tab = open_tab("/")
  tab.store(:unsent, "club", json.encode(five_walkers()), is_heard: false)
  pick(tab, "Load the example")
  expect tab.is_visible("Replace Five Walkers?")
}

test "a tick outlasts a browser that's killed" {
  tab = open_club(five_walkers())
  tab.click("Members' ticks")
  tab.click("Di: Peak, May 1")
  crash(tab)
  expect headline(tab) == "1 of 5 members has nothing to join"
}

test "the slider and the switch outlast a browser that's killed, and so do a file's" {
  set_time_limit(120s)
  tab = open_tab("/")
  book(tab, "Seal Cove")
  slide(tab, 100)
  tab.click(the_switch())
  pick(tab, "Save to a file")
  other = open_tab("/", browser: "other")
  choose_file(other, tab.downloads()[0].body)
  for killed in [tab, other] {
    crash(killed)
    expect killed.value(the_slider) == "100" and killed.is_checked(the_switch())
    expect spending(killed) == "11 outings for $4,490 of $4,500"
  }
}

test "the settings that the last release saved count until they're changed" {
  set_time_limit(120s)
  tab = open_blank_tab()
  tab.store(:local, "percent", "100")
  tab.store(:local, "spends_rest", "true")
  tab.visit("/")
  expect tab.value(the_slider) == "100" and tab.is_checked(the_switch())
  expect spending(tab) == "11 outings for $4,420 of $4,500"

  tab.click(the_switch())
  tab.reload()
  expect spending(tab) == "9 outings for $3,780 of $4,500"
  slide(tab, 0)
  tab.reload()
  expect tab.value(the_slider) == "0" and not tab.is_checked(the_switch())
}

test "a club that an earlier release saved can be changed, and that release's copy is left alone" {
  tab = open_blank_tab()
  tab.store(:local, "club", json.encode(five_walkers()))
  tab.visit("/")
  tab.click(css(".suggestion", showing: "Raise"))
  tab.reload()
  expect spending(tab) == "3 outings for $570 of $600"
  expect tab.stored(:local, "club") == json.encode(five_walkers())
}

const from_a_later_release = `{"stet_version":99,"name":"Trampers","budget":100}`

test "a saved club that can't be read is kept until its owner gives it up" {
  area = each(TabStorageArea.unsent, :local)
  tab = open_tab("/")
  tab.store(area, "club", from_a_later_release)
  tab.reload()
  expect tab.count(css(".suggestion, .hiker, .outing")) == 0
  tab.click("Save it to a file")
  expect tab.downloads().map(it => it.text()) == [from_a_later_release]

  tab.click("Start again")
  tab.click("Cancel")
  expect tab.stored(area, "club") == from_a_later_release
  tab.set_storage_full(each(false, true))
  tab.click("Start again")
  tab.click("Replace")
  expect headline(tab) == "12 of 30 members have nothing to join"
}

test "no change writes over a club that can't be read" {
  set_time_limit(300s)
  overwrite = each(Overwrite.all)
  (tab, last_click) = begin(overwrite)
  tab.store(:unsent, "club", from_a_later_release, is_heard: false)
  tab.click(last_click)
  expect tab.stored(:unsent, "club") == from_a_later_release
  expect tab.has_text(css("main > .alert"), "can't be read")
}

test "Undo and Redo don't write over a club that can't be read" {
  (tab, last_click) = begin(:tick)
  for target in [last_click, "Di: Peak, May 1", "Undo"] { tab.click(target) }
  tab.store(:unsent, "club", from_a_later_release, is_heard: false)
  tab.click(each("Undo", "Redo"))
  expect tab.stored(:unsent, "club") == from_a_later_release
}

test "a tab with unsaved changes asks before it replaces a club that can't be read" {
  (tab, last_click) = begin(:tick, has_unsaved: true)
  tab.store(:unsent, "club", from_a_later_release, is_heard: each(true, false))
  tab.click(last_click)
  expect tab.stored(:unsent, "club") == from_a_later_release
  if each(true, false) {
    tab.click("Keep this tab's club")
    tab.reload()
    expect tab.texts(css(".club-name")) == ["Five Unsaved Walkers"]
  } else {
    tab.click("Keep the other tab's club")
    expect tab.has_text(css("main > .alert"), "can't be read")
    expect tab.stored(:unsent, "club") == from_a_later_release
  }
}

test "a new start that couldn't be saved doesn't write over what a later release saves next" {
  tab = open_tab("/")
  tab.store(:unsent, "club", from_a_later_release)
  tab.set_storage_full(true)
  tab.click("Start again")
  tab.click("Replace")
  tab.set_storage_full(false)
  theirs = from_a_later_release.replace("100", "200")
  tab.store(:unsent, "club", theirs)
  tab.click(css(".suggestion", showing: "Raise"))
  expect tab.stored(:unsent, "club") == theirs
  expect tab.has_text(css("main > .alert"), "Which do you want to keep?")
}

// Reads back each place that shows a date. `year` is what should follow the day of the month.
fn expect_dates(tab: BrowserTab, year: Str) {
  slide(tab, 0)
  expect tab.texts(css(".when"))[0] == "Sat, May 1{year}"
  expect tab.texts(css(".suggestion:has(.caveat) b")) == ["Move Woods to May 15{year}"]
  open_outing(tab, "Peak")
  expect tab.texts(css("dialog .terrain")) == ["Hills · Sat, May 1{year} · $60"]
  tab.click("Close")

  tab.click("Members' ticks")
  expect tab.texts(css(".upright small"))[0] == "May 1{year}"
  expect tab.is_checked("Ann: Peak, May 1{year}")
  tab.click("Ann")
  expect tab.texts(css(".choices span"))[0] == "Peak, May 1{year}"
  tab.click("Cancel")

  slide(tab, 100)
  tab.click("The count")
  tab.click("Next round")
  expect tab.texts(css(".passed-over b")) == ["Ridge, May 8{year}"]
  tab.click("The season")
  pick(tab, "Copy the program")
  expect tab.copied()?.contains("Sat, May 1, 2027: Peak") == true
}

test "every date has its year just while the outings aren't all in one year" {
  set_time_limit(120s)
  tab = open_club(peak_ridge_and_woods())
  add_outing(tab, "Caves", "2072-05-08", "10")
  expect tab.texts(css(".when")).last() == "Sun, May 8, 2072"
  expect_dates(tab, ", 2027")

  remove_outing(tab, "Caves")
  expect_dates(tab, "")
}
