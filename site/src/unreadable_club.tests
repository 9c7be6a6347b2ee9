// A saved club that this release can't read.
import test_tabs { TabStorageArea, css, open_tab }
import ./overwrites { Overwrite, begin }
import ./pages { headline }

with test_tabs

const from_a_later_release = `{"stet_version":99,"name":"Trampers","budget":100}`

test "the page says so if what it saved can't be read" {
  tab = open_tab("/")
  tab.store(each(TabStorageArea.unsent, :local), "club", "[]")
  tab.reload()
  expect tab.has_text(css("main > .alert"), "can't be read")
}

test "a saved club that can't be read is kept until its owner gives it up" {
  area = each(TabStorageArea.unsent, :local)
  tab = open_tab("/")
  tab.store(area, "club", from_a_later_release)
  tab.reload()
  expect tab.count(css(".suggestion, .hiker, .outing")) == 0
  tab.click("Save it to a file")
  expect tab.downloads().map(it => it.text()) == [from_a_later_release]

  tab.click("Start again")
  tab.click("Cancel")
  expect tab.stored(area, "club") == from_a_later_release
  tab.set_storage_full(each(false, true))
  tab.click("Start again")
  tab.click("Replace")
  expect headline(tab) == "12 of 30 members have nothing to join"
}

test "no change writes over a club that can't be read" {
  set_time_limit(300s)
  overwrite = each(Overwrite.all)
  (tab, last_click) = begin(overwrite)
  tab.store(:unsent, "club", from_a_later_release, is_heard: false)
  tab.click(last_click)
  expect tab.stored(:unsent, "club") == from_a_later_release
  expect tab.has_text(css("main > .alert"), "can't be read")
}

test "Undo and Redo don't write over a club that can't be read" {
  (tab, last_click) = begin(:tick)
  for target in [last_click, "Di: Peak, May 1", "Undo"] { tab.click(target) }
  tab.store(:unsent, "club", from_a_later_release, is_heard: false)
  tab.click(each("Undo", "Redo"))
  expect tab.stored(:unsent, "club") == from_a_later_release
}

test "a tab with unsaved changes asks before it replaces a club that can't be read" {
  (tab, last_click) = begin(:tick, has_unsaved: true)
  tab.store(:unsent, "club", from_a_later_release, is_heard: each(true, false))
  tab.click(last_click)
  expect tab.stored(:unsent, "club") == from_a_later_release
  if each(true, false) {
    tab.click("Keep this tab's club")
    tab.reload()
    expect tab.texts(css(".club-name")) == ["Five Unsaved Walkers"]
  } else {
    tab.click("Keep the other tab's club")
    expect tab.has_text(css("main > .alert"), "can't be read")
    expect tab.stored(:unsent, "club") == from_a_later_release
  }
}

test "a new start that couldn't be saved doesn't write over what a later release saves next" {
  tab = open_tab("/")
  tab.store(:unsent, "club", from_a_later_release)
  tab.set_storage_full(true)
  tab.click("Start again")
  tab.click("Replace")
  tab.set_storage_full(false)
  theirs = from_a_later_release.replace("100", "200")
  tab.store(:unsent, "club", theirs)
  tab.click(css(".suggestion", showing: "Raise"))
  expect tab.stored(:unsent, "club") == theirs
  expect tab.has_text(css("main > .alert"), "Which do you want to keep?")
}
