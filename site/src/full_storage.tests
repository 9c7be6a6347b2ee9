// Saves that fail because the browser's storage is full.
import json
import test_tabs { BrowserTab, css, open_tab, wait }
import ./club_file
import ./fixtures { outvoted_strollers, peak_and_lake }
import ./overwrites { Overwrite, begin, changed_throughout }
import ./pages {
  add_member, book, choose_file, crash, has_warning, headline, open_club, slide, spending,
  the_slider, the_switch,
}

with test_tabs

test "changes go on adding up while the browser's storage is full" {
  tab = open_club(outvoted_strollers())
  tab.set_storage_full(true)
  tab.click("Members' ticks")
  tab.click("Di: Peak, May 1")
  tab.click("Ed: Peak, May 1")
  expect headline(tab) == "Everyone has an outing to join"
}

test "while changes aren't saved, the page says so and the browser asks before a reload" {
  tab = open_club(outvoted_strollers())
  tab.click("Members' ticks")
  tab.set_storage_full(true)
  tab.click("Di: Peak, May 1")

  is_still_full = each(true, false)
  tab.set_storage_full(is_still_full)
  tab.click("Ed: Peak, May 1")
  expect tab.is_visible(css("main > .alert", showing: "couldn't save")) == is_still_full
  tab.reload()
  expect tab.browser_messages().has("Leave site?") == is_still_full
}

// Which of the two members that these tests add to the example are on the mountain.
fn added_members(tab: BrowserTab) -> List<Text> {
  ["Ed", "Flo"]
    .filter(name => tab.count(css(".hiker[aria-label^='{name}:']")) > 0)
    .map(name => Text(name))
}

// The example, with Ed added while the storage was full. It has since been freed.
fn open_with_ed_unsaved() -> BrowserTab {
  tab = open_tab("/")
  tab.set_storage_full(true)
  add_member(tab, "Ed")
  tab.set_storage_full(false)
  expect has_warning(tab)
  tab
}

test "a tab that failed to save asks before it replaces what another has saved since" {
  set_time_limit(300s)
  first = open_with_ed_unsaved()
  second = open_tab("/")
  book(second, "Seal Cove")
  add_member(second, "Flo")
  first.click("Ed: Heron Marsh, Jun 12")
  second.reload()
  expect added_members(second) == ["Flo"] and second.count(css(".verdict.by-booking")) == 1

  expect first.has_text(css("main > .alert"), "Which do you want to keep?")
  first.click("Save this tab's club to a file")
  expect first.downloads()[0].text().contains(`"name":"Ed"`)

  (answer, season, added, bookings) = each(
    ("Keep the other tab's club", "9 outings for $4,480 of $4,500", "Flo", 1),
    ("Keep this tab's club", "8 outings for $4,440 of $4,500", "Ed", 0),
  )
  first.click(answer)
  for _ in 0..2 {
    for tab in [first, second] {
      expect spending(tab) == season and added_members(tab) == [added] and not has_warning(tab)
      expect tab.count(css(".verdict.by-booking")) == bookings
      tab.reload()
    }
  }
}

test "after a failed save, no change writes over what another tab has saved since" {
  set_time_limit(300s)
  (tab, last_click) = begin(each(Overwrite.all), has_unsaved: true)
  theirs = json.encode(changed_throughout())
  tab.store(:unsent, "club", theirs, is_heard: each(true, false))
  tab.click(last_click)
  expect tab.stored(:unsent, "club") == theirs
  expect tab.has_text(css("main > .alert"), "Which do you want to keep?")
}

test "if no other tab has saved, the next change saves everything without asking" {
  set_time_limit(120s)
  tab = open_with_ed_unsaved()
  tab.click("Ed: Heron Marsh, Jun 12")
  expect not has_warning(tab) and tab.count(css("dialog")) == 0
  tab.reload()
  tab.click("Members' ticks")
  expect tab.is_checked("Ed: Heron Marsh, Jun 12") and tab.browser_messages().is_empty()
}

test "making room by clearing the storage asks nothing, and the next change saves the club" {
  tab = open_club(outvoted_strollers())
  tab.set_storage_full(true)
  add_member(tab, "Flo")
  tab.store(:unsent, "club", none)
  tab.set_storage_full(false)
  tab.click("Flo: Peak, May 1")
  expect not has_warning(tab)
  tab.reload()
  expect tab.texts(css(".club-name")) == ["Five Walkers"] and tab.is_visible("Flo: 1 outing")
}

test "a switch that couldn't be saved gets a warning and a file, until the next change saves it" {
  set_time_limit(120s)
  tab = open_tab("/")
  slide(tab, 100)
  tab.set_storage_full(true)
  tab.click(the_switch())
  wait(1m)
  expect has_warning(tab)
  tab.click("Save it to a file")
  other = open_tab("/", browser: "other")
  choose_file(other, tab.downloads()[0].body)
  expect spending(other) == "11 outings for $4,420 of $4,500"

  is_saved = each(true, false)
  if is_saved {
    tab.set_storage_full(false)
    add_member(tab, "Ed")
    expect not has_warning(tab)
  }

  tab.reload()
  expect tab.browser_messages().has("Leave site?") != is_saved
  expect tab.is_checked(the_switch()) == is_saved
}

// Every way to set the slider or the switch.
type Setter = slider | bar | suggested_setting | switch | suggested_switch | file

fn open_and_set(setter: Setter, is_full: Bool) -> BrowserTab {
  tab = if setter == :suggested_switch {
    open_club(peak_and_lake(), percent: 100)
  } else {
    open_club(outvoted_strollers())
  }

  before = settings(tab)
  tab.set_storage_full(is_full)
  match setter {
    :slider => slide(tab, 60)
    :bar => tab.click("20% in shares")
    :suggested_setting => tab.click(css(".suggestion", showing: "Slide"))
    :switch => tab.click(the_switch())
    :suggested_switch => tab.click(css(".suggestion", showing: "Spend"))
    :file => {
      choose_file(tab, club_file.write_club(outvoted_strollers(), 37, true))
      tab.click("Replace")
    }
  }

  expect settings(tab) != before
  tab
}

fn settings(tab: BrowserTab) -> (Text, Bool) {
  (tab.value(the_slider), tab.is_checked(the_switch()))
}

test "however the slider or the switch is set, it outlasts a crash unless the page is warning" {
  set_time_limit(300s)
  (setter, is_full) = (each(Setter.all), each(true, false))
  tab = open_and_set(setter, is_full)
  shown = settings(tab)
  expect has_warning(tab) == is_full
  if is_full {
    tab.click("Save it to a file")
    offered = club_file.read_club(tab.downloads()[0].text())
    expect ("{offered.percent else panic("it has no setting")}", offered.spends_rest) == shown
  }

  crash(tab)
  expect (settings(tab) == shown) != is_full
  expect tab.browser_messages().has("Leave site?") == is_full
}

test "the warning stays while anything that's shown is unsaved, and no longer" {
  tab = open_and_set(:slider, is_full: true)
  tab.click(the_switch())
  slide(tab, 0)
  expect has_warning(tab)
  tab.click(the_switch())
  expect not has_warning(tab)
}

test "a switch that couldn't be saved isn't saved over what another tab has set since" {
  first = open_and_set(:switch, is_full: true)
  first.set_storage_full(false)
  second = open_tab("/")
  for _ in 0..2 { second.click(the_switch()) }
  slide(first, 60)
  expect settings(first) == ("60", false) and settings(second) == ("60", false)
}
