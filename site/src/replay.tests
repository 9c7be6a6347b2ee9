import test_tabs { BrowserTab, css }
import ./fixtures { five_walkers }
import ./pages { open_club, slide }

with test_tabs

fn open_count(percent: Int) -> BrowserTab {
  tab = open_club(five_walkers(), percent)
  tab.click("The count")
  tab
}

test "each round shows its fare, its runner-up and every share" {
  tab = open_count(100)
  expect tab.texts(css(".purchases span")) == ["1. Lake", "2. Ridge"]
  expect tab.texts(css(".purchases b")) == ["$60", "$85"]
  expect tab.texts(css(".story"))
    == ["Its $120 falls on 2 supporters, at a fare of $60. The next cheapest was Ridge, at $70."]
  expect tab.texts(css(".purses .left"))
    == ["$100 left", "$100 left", "$40 left", "$40 left", "$100 left"]
  expect tab.attribute(css(".purses li:nth-child(3) .by-shares"), "style") == "width: 40%;"
  expect tab.attribute(css(".purses li:nth-child(3) span.paid"), "style") == "width: 60%;"
  expect tab.is_disabled("Previous round")

  tab.click("Next round")
  expect tab.has_text(
    css(".story"),
    "allows for 1 who had less, and paid all they had. The next cheapest was Peak, at $100.",
  )
  expect tab.texts(css("small.paid")) == ["pays $85", "pays $85", "pays $40"]
  expect tab.has_text(css(".leftover"), "$170 stays in the shares.")
  expect tab.is_disabled("Next round")
}

test "the replay follows the slider, even if the round that's showing goes away" {
  tab = open_count(100)
  tab.click(css(".purchases span", text: "2. Ridge"))
  slide(tab, 60)
  expect tab.is_visible("Round 1: Lake")
  expect tab.has_text(css(".story"), "Nothing else on a free date could be afforded.")
  expect tab.texts(css(".elected li > *")) == ["Woods", "1 tick"]

  slide(tab, 0)
  expect tab.has_text(css(".round"), "Shares of $0 buy nothing.")
  expect tab.texts(css(".elected span")) == ["Ridge", "Peak"]
}
