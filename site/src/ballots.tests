import json
import random
import test_tabs { BrowserTab, css, open_tab, wait }
import ./club { Club }
import ./fixtures { member, outing, outvoted_strollers }
import ./pages { add_member, headline, open_club, slide }

with test_tabs

fn open_ballots() -> BrowserTab {
  tab = open_club(outvoted_strollers())
  tab.click("Members' ticks")
  tab
}

test "the table shows each tick, the chosen outings, and how many each member can join" {
  tab = open_ballots()
  expect tab.texts(css(".ballots .name")) == ["Ann", "Bo", "Cy", "Di", "Ed"]
  expect tab.texts(css(".joinable")) == ["2", "2", "2", "0", "0"]
  expect tab.texts(css("th.chosen b")) == ["Peak", "Ridge"]
  expect tab.count(css(".tick :checked")) == 9
  expect tab.is_checked("Ed: Woods, May 8") and not tab.is_checked("Ed: Ridge, May 8")
}

test "a tick recounts the season, and outlasts a reload" {
  tab = open_ballots()
  tab.click("Di: Peak, May 1")
  tab.click("Ann: Peak, May 1")
  expect tab.texts(css(".joinable")) == ["1", "2", "2", "1", "0"]
  tab.reload()
  expect headline(tab) == "1 of 5 members has nothing to join"
}

test "a tick can be undone and redone, by button or by key" {
  tab = open_ballots()
  expect tab.is_disabled("Undo") and tab.is_disabled("Redo")
  tab.click("Di: Peak, May 1")
  tab.click("Undo")
  expect not tab.is_checked("Di: Peak, May 1") and tab.is_disabled("Undo")
  tab.click("Redo")
  expect tab.is_checked("Di: Peak, May 1")
  tab.press("ctrl+z")
  expect not tab.is_checked("Di: Peak, May 1")
}

fn names(tab: BrowserTab) -> List<Text> { tab.texts(css(".ballots .name")) }

test "a member who was searched for stays the only one listed when they're ticked" {
  set_time_limit(120s)
  tab = open_tab("/")
  tab.click("Members' ticks")
  tab.type("Find a member", "lin")
  wait(1s)
  expect names(tab) == ["Elsa Lind"]

  tab.click("Elsa Lind: Raven Crag, May 8")
  expect names(tab) == ["Elsa Lind"] and tab.texts(css(".joinable")) == ["1"]
  expect headline(tab) == "11 of 30 members have nothing to join"
}

fn tick_in_row(row: Int, outing: Str) -> Text {
  css(".ballots tr:nth-child({row} of :has(.name)) [aria-label*=': {outing},']")
}

fn sort_by(tab: BrowserTab, heading: Str) { tab.click(css("th button", showing: heading)) }

test "sorted by Can join, a member's row stays put until a heading is clicked" {
  set_time_limit(120s)
  tab = open_tab("/")
  tab.click("Members' ticks")
  sort_by(tab, "Can join")
  sorted = names(tab)
  expect sorted[..3] == ["Bea Okafor", "Elsa Lind", "Gus Weber"]

  tab.click(tick_in_row(1, "Raven Crag"))
  tab.click(tick_in_row(1, "The Sawteeth"))
  expect tab.texts(css(".joinable"))[..2] == ["2", "0"] and names(tab) == sorted
  expect headline(tab) == "11 of 30 members have nothing to join"
  for (button, joinable) in [("Undo", "1"), ("Undo", "0"), ("Redo", "1"), ("Redo", "2")] {
    tab.click(button)
    expect names(tab) == sorted and tab.texts(css(".joinable"))[0] == joinable
  }

  sort_by(tab, "Member")
  sort_by(tab, "Can join")
  expect names(tab)[0] == "Elsa Lind"
}

fn expect_sorted_by_joinable(tab: BrowserTab, is_descending: Bool) {
  var numbers = tab.texts(css(".joinable"))
  if is_descending { numbers.reverse() }
  expect numbers == numbers.sorted()
}

test "however the table is sorted, no tick, Undo or Redo in either tab moves a row" {
  set_time_limit(300s)
  headings = each(0, 1, 2, 3)
  var dice = random.new(headings)
  tabs = [open_club(outvoted_strollers(), percent: each(0, 100)), open_tab("/")]
  for tab in tabs { tab.click("Members' ticks") }
  for heading in ["Can join", "Can join", "Member"][..headings] { sort_by(tabs[0], heading) }
  sorted = names(tabs[0])
  for _ in 0..15 {
    tab = tabs[dice.below(4) / 3]
    button = ["Undo", "Redo"][dice.below(2)]
    if dice.below(2) == 0 and tab.is_enabled(button) {
      tab.click(button)
    } else {
      tab.click(tick_in_row(1 + dice.below(5), outvoted_strollers().outings[dice.below(4)].name))
    }

    expect names(tabs[0]) == sorted
    for i, joinable in tabs[0].texts(css(".joinable")) {
      expect tabs[0].count(css(".hiker[aria-label^='{sorted[i]}: {joinable} ']")) == 1
    }
  }
}

test "a heading, the slider and a change that isn't a tick each sort by the current numbers" {
  set_time_limit(120s)
  tab = open_ballots()
  sort_by(tab, "Can join")
  for box in ["Di: Peak, May 1", "Di: Ridge, May 8", "Ann: Peak, May 1"] { tab.click(box) }
  cause = each("heading", "slider", "member")
  match cause {
    "heading" => sort_by(tab, "Can join")
    "slider" => slide(tab, 5)
    else => add_member(tab, "Flo")
  }

  expect_sorted_by_joinable(tab, is_descending: cause == "heading")
  expect names(tab).has("Flo") == (cause == "member")
}

// A tick also changes what's above the table: the headline, the key, the note on the example, and
// whether there's a warning.
test "a tick leaves its row at the same place on the screen" {
  set_time_limit(300s)
  (width, height) = each((1280, 800), (1280, 1400), (768, 1200), (600, 1400), (360, 740))
  tab = open_tab("/")
  tab.resize(width, height)
  tab.click("Members' ticks")
  for (is_full, outing) in [(true, "Bluebell Wood"), (false, "Raven Crag"), (false, "Raven Crag")] {
    box = tick_in_row(1, outing)
    tab.set_storage_full(is_full)
    tab.hover(box)
    before = tab.bounding_box(box)
    tab.click(box)
    after = tab.bounding_box(box)

    // On a phone, the browser makes up for a shorter caption by scrolling, in whole pixels.
    expect after.x == before.x
      and (after.y == before.y or (width == 360 and (after.y - before.y).abs() < 1.0))
  }
}

test "two tabs keep each other's ticks, and Undo can't erase the other's" {
  first = open_ballots()
  second = open_tab("/")
  second.click("Members' ticks")
  first.click("Di: Peak, May 1")
  second.click("Ed: Peak, May 1")
  expect headline(first) == "Everyone has an outing to join"
  expect first.is_disabled("Undo") and second.is_enabled("Undo")
}

test "a change that this tab hasn't heard of yet survives a tick and its Undo" {
  tab = open_ballots()
  tab.click("Di: Peak, May 1")
  tab.store(
    :unsent,
    "club",
    json.encode(Club { ..outvoted_strollers(), name: "Renamed" }),
    is_heard: false,
  )
  tab.click("Ed: Peak, May 1")
  tab.click("Undo")
  expect tab.texts(css(".club-name")) == ["Renamed"] and tab.is_disabled("Undo")
}

test "a tick doesn't land on a member or an outing that has just taken another's id" {
  var changed = outvoted_strollers()
  if each(true, false) {
    changed.outings[0] = outing(0, "Caves", 2, 10_00)
  } else {
    changed.members[4] = member(4, "Flo", [])
  }

  tab = open_ballots()
  tab.store(:unsent, "club", json.encode(changed), is_heard: false)
  tab.click("Ed: Peak, May 1")
  expect tab.stored(:unsent, "club") == json.encode(changed)
  expect tab.count(css(".tick :checked")) == changed.members.sum(it => it.ticks.size)
}

test "Shift+Tab doesn't leave a tick under the column of names" {
  set_time_limit(120s)
  tab = open_tab("/")
  tab.resize(900, 800)
  tab.click("Members' ticks")
  tab.focus("Abe Levin: Beacon Hill, Sep 25")
  for _ in 0..17 {
    tab.press("shift+tab")
    expect_focus_is_uncovered(tab)
  }

  expect tab.is_focused("Abe Levin: Raven Crag, May 8")
}

fn expect_focus_is_uncovered(tab: BrowserTab) {
  focused = tab.bounding_box(css(":focus"))
  corner = tab.bounding_box(css("thead th:first-child"))
  expect focused.y >= corner.y + corner.height
  if tab.count(css(".tick :focus")) == 1 { expect focused.x >= corner.x + corner.width }
}

test "wherever the keyboard goes in the table, neither the names nor the headings cover it" {
  set_time_limit(120s)
  var walkers = outvoted_strollers()
  for id in 5..15 { walkers.members.push(member(id, "Member {id}", [])) }
  tab = open_club(walkers)
  tab.resize(390, 640)
  tab.click("Members' ticks")
  tab.focus("Ann: Peak, May 1")
  for key in ["tab", "shift+tab"] {
    for _ in 0..45 {
      tab.press(key)
      expect_focus_is_uncovered(tab)
    }
  }
}
