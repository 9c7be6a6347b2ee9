import json
import test_tabs { css, open_blank_tab, open_tab }
import ./fixtures { outvoted_strollers }
import ./overwrites { Overwrite, begin, changed_throughout }
import ./pages {
  book, choose_file, crash, headline, open_club, pick, slide, spending, the_slider, the_switch,
}

with test_tabs

test "no change writes over what another tab has saved since it was begun" {
  set_time_limit(300s)
  overwrite = each(Overwrite.all)
  is_heard = overwrite.has_dialog and each(true, false)
  (tab, last_click) = begin(overwrite)
  theirs = json.encode(changed_throughout())
  tab.store(:unsent, "club", theirs, is_heard: is_heard)
  tab.click(last_click)
  expect tab.stored(:unsent, "club") == theirs
  expect tab.screen().contains("changed in another tab") == overwrite.has_dialog
}

test "a tab that still shows the example asks before it replaces another tab's club" {
  tab = open_tab("/")
  tab.store(:unsent, "club", json.encode(outvoted_strollers()), is_heard: false)
  pick(tab, "Load the example")
  expect tab.is_visible("Replace Five Walkers?")
}

test "a tick outlasts a browser that's killed" {
  tab = open_club(outvoted_strollers())
  tab.click("Members' ticks")
  tab.click("Di: Peak, May 1")
  crash(tab)
  expect headline(tab) == "1 of 5 members has nothing to join"
}

test "the slider and the switch outlast a browser that's killed, and so do a file's" {
  set_time_limit(120s)
  tab = open_tab("/")
  book(tab, "Seal Cove")
  slide(tab, 100)
  tab.click(the_switch())
  pick(tab, "Save to a file")
  other = open_tab("/", browser: "other")
  choose_file(other, tab.downloads()[0].body)
  for killed in [tab, other] {
    crash(killed)
    expect killed.value(the_slider) == "100" and killed.is_checked(the_switch())
    expect spending(killed) == "11 outings for $4,490 of $4,500"
  }
}

test "settings from before they outlasted a crash count until they're changed" {
  set_time_limit(120s)
  tab = open_blank_tab()
  tab.store(:local, "percent", "100")
  tab.store(:local, "spends_rest", "true")
  tab.visit("/")
  expect tab.value(the_slider) == "100" and tab.is_checked(the_switch())
  expect spending(tab) == "11 outings for $4,420 of $4,500"

  tab.click(the_switch())
  tab.reload()
  expect spending(tab) == "9 outings for $3,780 of $4,500"
  slide(tab, 0)
  tab.reload()
  expect tab.value(the_slider) == "0" and not tab.is_checked(the_switch())
}

test "a club that an earlier release saved can be changed, and that release's copy is left alone" {
  tab = open_blank_tab()
  tab.store(:local, "club", json.encode(outvoted_strollers()))
  tab.visit("/")
  tab.click(css(".suggestion", showing: "Raise"))
  tab.reload()
  expect spending(tab) == "3 outings for $570 of $600"
  expect tab.stored(:local, "club") == json.encode(outvoted_strollers())
}

test "a club that the first release saved with two Anns isn't lost" {
  tab = open_blank_tab()
  tab.store(
    :local,
    "club",
    `{"name":"Old","budget":100,"members":[{"id":0,"name":"Ann","ticks":[]},`
      + `{"id":1,"name":"Ann","ticks":[]}]}`,
  )
  tab.visit("/")
  expect tab.texts(css(".person b")) == ["Ann", "Ann (2)"]
}
