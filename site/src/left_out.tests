import test_tabs { css }
import ./club { Club }
import ./fixtures { five_walkers, member, rival_weekends }
import ./pages { headline, open_club }

with test_tabs

test "those left out are named, with what they wanted" {
  var walkers = five_walkers()
  walkers.members.push(member(5, "Flo", []))
  tab = open_club(walkers)
  expect tab.texts(css(".person b")) == ["Di", "Ed", "Flo"]
  expect tab.texts(css(".person small")) == ["Wanted Lake", "Wanted Woods", "Ticked nothing"]
}

test "the slider and the budget that are suggested do what they promise" {
  // The vote needs $570 to add the lake, so a raise of 10% isn't enough.
  tab = open_club(five_walkers())
  expect tab.texts(css(".suggestion b")) == ["Slide to 15% in shares", "Raise the budget to $600"]
  expect tab.texts(css(".suggestion small")) == ["Leaves 1 out", "Leaves 1 out"]
  tab.click(css(".suggestion b", text: "Raise the budget to $600"))
  expect tab.texts(css(".person b")) == ["Ed"]

  tab.click("Undo")
  tab.click(css(".suggestion b", text: "Slide to 15% in shares"))
  expect tab.texts(css(".person b")) == ["Ed"]
}

test "a setting that would take everyone says so" {
  tab = open_club(rival_weekends(17, 400_00))
  expect tab.texts(css(".suggestion small"))[0] == "Leaves nobody out"
  tab.click(css(".suggestion", showing: "Slide"))
  expect tab.is_visible("Nobody. Every member is on a bus this season.")
}

test "an outing that lost its date can be moved to the next free week" {
  tab = open_club(Club { ..five_walkers(), budget: 650_00 })
  expect tab.texts(css(".person b")) == ["Ed"]
  expect tab.texts(css(".caveat")) == ["Counts on the 1 member who ticked it still coming"]
  tab.click(css(".suggestion b", text: "Move Woods to May 22"))
  expect tab.count(css("dialog")) == 0
  expect headline(tab) == "Everyone has an outing to join"
  expect tab.texts(css(".chosen strong")) == ["Peak", "Ridge", "Lake", "Woods"]
}

test "nothing is suggested if nothing would help" {
  tab = open_club(Club { ..five_walkers(), budget: 1_00 })
  expect tab.count(css(".person")) == 5 and tab.count(css(".suggestion")) == 0
}
