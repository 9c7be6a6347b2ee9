import test_tabs { css, open_tab }
import ./fixtures { outvoted_strollers, rival_top_ups }
import ./pages { fill_in_club, open_club, slide }

with test_tabs

test "the camps count the members by how many outings they can join" {
  tab = open_club(outvoted_strollers())
  expect tab.texts(css(".camps strong")) == ["2", "0", "3", "0", "0", "0", "0"]
  slide(tab, 100)
  expect tab.texts(css(".camps strong")) == ["1", "3", "1", "0", "0", "0", "0"]
}

test "the top camp also takes those with seven or eight outings" {
  expect open_tab("/").texts(css(".camps strong")) == ["12", "1", "0", "0", "0", "2", "15"]
}

test "each hiker stands over their own camp, in the color of what they ticked" {
  tab = open_club(outvoted_strollers())
  camps = tab.bounding_boxes(css(".camps li"))
  for (label, camp, terrain) in [("Cy: 2 outings", 2, "summit"), ("Di: 0 outings", 0, "gentle")] {
    hiker = tab.bounding_box(label)
    expect camps[camp].x < hiker.x and hiker.x + hiker.width < camps[camp + 1].x
    expect tab.attribute(label, "data-terrain") == terrain
  }

  expect tab.bounding_box("Cy: 2 outings").y < tab.bounding_box("Di: 0 outings").y
}

test "a new club's mountain says to add outings, and not to slide" {
  tab = open_tab("/")
  expect tab.has_text(css(".guide"), "Slide money")
  tab.click("Start your own club")
  fill_in_club(tab, "Trampers", "300")
  tab.click("Save")
  expect tab.texts(css(".guide")) == [
    "The more outings someone can join, the higher they stand. Add some outings below, for the members to tick.",
  ]
}

test "the key explains grey hikers just when there are any" {
  tab = open_club(rival_top_ups(woods_day: 8))
  expect tab.attribute("Flo: 0 outings", "data-terrain") is none
  expect tab.texts(css(".legend .terrain:not([data-terrain])")) == ["Ticked nothing"]

  tab.click("Flo: 0 outings")
  tab.click("Peak, May 1")
  tab.click("Save")
  expect tab.texts(css(".legend .terrain")) == ["Gentle", "Hills", "Summit"]
}
