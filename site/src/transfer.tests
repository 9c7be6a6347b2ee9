import test_tabs { TabStorageArea, css, open_blank_tab, open_tab }
import ./fixtures { five_walkers }
import ./pages { choose_file, headline, open_club, pick }

with test_tabs

test "a club that's saved to a file opens in another browser" {
  tab = open_club(five_walkers())
  pick(tab, "Save to a file")
  other = open_tab("/", browser: "other")
  choose_file(other, tab.downloads()[0].body)
  expect headline(other) == "2 of 5 members have nothing to join"
  expect other.stored(:unsent, "club") == json.encode(five_walkers())
}

test "a damaged file is refused, and the club is kept" {
  good = json.encode(five_walkers())
  damaged = each("hello", good.replace(`"id":1`, `"id":0`), good.replace("24000", "-24000"))
  tab = open_club(five_walkers())
  choose_file(tab, damaged)
  expect tab.is_visible("That isn't a club that was saved from this page.")
  expect tab.stored(:unsent, "club") == good
}

test "a file with two members named Ann is refused, and the club is kept" {
  good = json.encode(five_walkers())
  tab = open_club(five_walkers())
  choose_file(tab, good.replace("Bo", "Ann"))
  expect tab.is_visible(
    "That file has two members named Ann. Remove one, or add an initial to tell them apart."
  )
  expect tab.stored(:unsent, "club") == good
}

test "a club that the first release saved with two Anns isn't lost" {
  tab = open_blank_tab()
  tab.store(
    :local,
    "club",
    `{"name":"Old","budget":100,"members":[{"id":0,"name":"Ann","ticks":[]},`
      + `{"id":1,"name":"Ann","ticks":[]}]}`,
  )
  tab.visit("/")
  expect tab.texts(css(".person b")) == ["Ann", "Ann (2)"]
}

test "a club of one's own is replaced only after a question, and Undo brings it back" {
  tab = open_club(five_walkers())
  pick(tab, "Load the example")
  tab.click("Cancel")
  expect tab.texts(css(".club-name")) == ["Five Walkers"]
  pick(tab, "Load the example")
  tab.click("Replace")
  expect tab.texts(css(".club-name")) == ["Alder Valley Ramblers"]
  tab.click("Undo")
  expect tab.texts(css(".club-name")) == ["Five Walkers"]
}

test "a file replaces a club of one's own after a question, each time that it's chosen" {
  set_time_limit(120s)
  tab = open_club(five_walkers())
  for (answer, shown) in [("Cancel", "Five Walkers"), ("Replace", "Trampers")] {
    choose_file(tab, json.encode(Club { ..five_walkers(), name: "Trampers" }))
    tab.click(answer)
    expect tab.texts(css(".club-name")) == [shown]
  }
}

test "the copied program has the chosen outings by date, and who would join each" {
  tab = open_club(five_walkers(), percent: 60)
  pick(tab, "Copy the program")
  expect tab.copied()
    == "Five Walkers: $200 of $500\n\nSat, May 8: Woods ($80)\nEd\n\nSat, May 15: Lake ($120)\nCy, Di\n"
}

test "the page says so if what it saved can't be read" {
  tab = open_tab("/")
  tab.store(each(TabStorageArea.unsent, :local), "club", "[]")
  tab.reload()
  expect tab.has_text(css("main > .alert"), "can't be read")
}

test "changes go on adding up while the browser's storage is full" {
  tab = open_club(five_walkers())
  tab.set_storage_full(true)
  tab.click("Members' ticks")
  tab.click("Di: Peak, May 1")
  tab.click("Ed: Peak, May 1")
  expect headline(tab) == "Everyone has an outing to join"
}
