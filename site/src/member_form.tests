import test_tabs { css, open_tab }
import ./fixtures { outvoted_strollers, peak_and_lake }
import ./pages { add_member, add_outing, headline, open_club, open_topped_up, remove_outing }

with test_tabs

test "a hiker opens their ballot, which accounts for their share" {
  tab = open_club(outvoted_strollers(), percent: 100)
  tab.click("Di: 1 outing")
  expect tab.texts(css(".account")) == ["Has spent $60 of a $100 share, and has $40 left."]
  expect tab.texts(css(".charge")) == ["In the season", "Pays $60"]
  expect tab.is_checked("Lake, May 15") and not tab.is_checked("Peak, May 1")
}

test "with the switch on, a ballot accounts for the top-ups too" {
  tab = open_topped_up(peak_and_lake())
  tab.click("Ann: 1 outing")
  expect tab.texts(css(".account")) == [
    "Has spent $60 of a $100 share and $50 of top-ups, and has $90 left. A top-up is leave to spend, not new money.",
  ]
  expect tab.texts(css(".charge")) == ["Pays $60", "In the season"]
  tab.click("Cancel")

  tab.click("Cy: 1 outing")
  expect tab.has_text(
    css(".account"),
    "spent $150 of a $100 share and $50 of top-ups, and has $0 left.",
  )
  expect tab.texts(css(".charge")) == ["In the season", "Pays $150"]
}

test "a ballot shows no top-up if nothing could be bought with one" {
  tab = open_topped_up(peak_and_lake(lake_cost: 180_01))
  tab.click("Cy: 0 outings")
  expect tab.texts(css(".account"))
    == ["Has spent $0 of a $100 share and $0 of top-ups, and has $100 left."]
}

test "a new member gets an equal share, and their ticks count" {
  tab = open_club(outvoted_strollers(), percent: 100)
  tab.click("Members' ticks")
  tab.click("Add a member")
  tab.type("Name", "Flo")
  tab.click("Woods, May 8")
  tab.press_in("Name", "enter")
  expect tab.is_visible("100%, $83.33 a member")
  expect tab.is_checked("Flo: Woods, May 8")
}

test "a ballot changes nothing until it's saved" {
  tab = open_club(outvoted_strollers())
  tab.click("Ed: 0 outings")
  tab.click("Peak, May 1")
  tab.press("escape")
  expect headline(tab) == "2 of 5 members have nothing to join"

  tab.click("Ed: 0 outings")
  expect not tab.is_checked("Peak, May 1")
  tab.click("Peak, May 1")
  tab.click("Save")
  expect headline(tab) == "1 of 5 members has nothing to join"
}

test "a name can't be blank or someone else's" {
  tab = open_club(outvoted_strollers())
  tab.click("Ed: 0 outings")
  for (name, problem) in [
    (" ", "A member needs a name."),
    (" ANN ", "Another member has that name."),
  ] {
    tab.type("Name", name)
    tab.click("Save")
    expect tab.has_text(css("dialog .alert"), problem)
  }
}

test "when a member leaves, the others' shares grow" {
  tab = open_club(outvoted_strollers(), percent: 100)
  tab.click("Members' ticks")
  tab.click("Ed")
  tab.click("Remove")
  expect tab.texts(css(".ballots .name")) == ["Ann", "Bo", "Cy", "Di"]
  expect tab.is_visible("100%, $125 a member")
}

test "a tick on an open ballot doesn't pass to an outing that another tab put in its place" {
  first = open_club(outvoted_strollers(), percent: 100)
  first.click("Ed: 0 outings")
  first.click("Peak, May 1")

  // The caves are given the id that the peak had.
  second = open_tab("/")
  remove_outing(second, "Peak")
  add_outing(second, "Caves", "2027-04-03", "10")

  first.click("Save")
  expect second.texts(css(".facts"))[0] == "$10 · 0 ticks"
  expect first.has_text(css("dialog .alert"), "changed in another tab")
}

test "the browser asks before a reload takes a ballot's ticks" {
  tab = open_club(outvoted_strollers())
  tab.click("Ed: 0 outings")
  tab.click("Peak, May 1")
  tab.reload()
  expect tab.browser_messages() == ["Leave site?"]
}

test "a second space doesn't give someone a second share" {
  var walkers = outvoted_strollers()
  walkers.members[0].name = "Ann Lee"
  tab = open_club(walkers)
  add_member(tab, "Ann  Lee")
  expect tab.count(css(".ballots .name")) == 5
  expect tab.has_text(css("dialog .alert"), "Another member has that name.")
}

test "a straight and a curly apostrophe make two names" {
  set_time_limit(120s)
  tab = open_tab("/")
  for name in ["Pat O'Neil", "Pat O’Neil"] { add_member(tab, name) }
  expect headline(tab) == "14 of 32 members have nothing to join"
}
