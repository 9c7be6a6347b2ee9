import test_tabs { BrowserTab, css }
import ./club { Club }
import ./example
import ./fixtures {
  booked_lake, outvoted_strollers, peak_ridge_and_woods, rival_top_ups, rival_weekends,
  vote_then_top_up, with_booked,
}
import ./pages { open_club, open_topped_up, slide }

with test_tabs

fn open_count(percent: Int, club: Club = outvoted_strollers()) -> BrowserTab {
  tab = open_club(club, percent)
  tab.click("The count")
  tab
}

test "each round shows its fare, its runner-up and every share" {
  tab = open_count(100)
  expect tab.texts(css(".purchases span")) == ["1. Lake", "2. Ridge"]
  expect tab.texts(css(".purchases b")) == ["$60", "$85"]
  expect tab.texts(css(".story"))
    == ["Its $120 falls on 2 supporters, at a fare of $60. The next cheapest was Ridge, at $70."]
  expect tab.texts(css(".purses .left"))
    == ["$100 left", "$100 left", "$40 left", "$40 left", "$100 left"]
  expect tab.attribute(css(".purses li:nth-child(3) .by-shares"), "style") == "width: 40%;"
  expect tab.attribute(css(".purses li:nth-child(3) span.paid"), "style") == "width: 60%;"
  expect tab.is_disabled("Previous round")
  expect tab.count(css(".passed-over")) == 0  // The woods wait, but they aren't cheaper.

  tab.click("Next round")
  expect tab.has_text(
    css(".story"),
    "allows for 1 who had less, and paid all they had. The next cheapest that wasn't passed over was Peak, at $100.",
  )
  expect tab.texts(css(".passed-over li"))
    == ["Woods, May 8, at $80, waited for Ridge, which had more newcomers (2 to 1)."]
  expect tab.texts(css("small.paid")) == ["pays $85", "pays $85", "pays $40"]
  expect tab.has_text(css(".leftover"), "$170 stays in the shares.")
  expect tab.count(css(".top-ups, .booked")) == 0
  expect tab.texts(css(".order h3")) == ["First, from equal shares", "Then, by the vote"]
  expect tab.is_disabled("Next round")
}

test "the replay follows the slider, even if the round that's showing goes away" {
  tab = open_count(100)
  tab.click(css(".purchases span", text: "2. Ridge"))
  slide(tab, 60)
  expect tab.is_visible("Round 1: Lake")
  expect tab.has_text(css(".story"), "Nothing else on a free date could be afforded.")
  expect tab.texts(css(".elected li > *")) == ["Woods", "1 tick"]

  slide(tab, 0)
  expect tab.has_text(css(".round"), "Shares of $0 buy nothing.")
  expect tab.texts(css(".elected span")) == ["Ridge", "Peak"]
}

test "with no outings, the count says to add some, and not to move the slider" {
  tab = open_count(each(0, 100), club: Club { name: "New", budget: 300_00 })
  expect tab.texts(css(".round")) == ["Add some outings under The season, for the members to tick."]
}

test "a round names the cheaper outings that waited, and its runner-up is one that didn't" {
  tab = open_count(100, club: rival_weekends(17, 400_00))
  tab.click("Next round")
  expect tab.texts(css(".passed-over li")) == [8, 15, 22].map(day => {
    "Summit, May {day}, at $29.42, waited for Stroll, May {day}, which had more newcomers (13 to 0)."
  })

  expect tab.has_text(
    css(".story"),
    "The next cheapest that wasn't passed over was Stroll, May 15, at $30.77.",
  )
}

test "a round names the free outings that were left to the vote" {
  tab = open_count(100, club: rival_weekends(29, 0))
  expect tab.texts(css(".passed-over li")) == [1, 8, 15, 22].map(day => {
    "Stroll, May {day}, at $0, waited for Summit, May {day}, which had more newcomers (29 to 1)."
  })

  tab.click(css(".purchases span", text: "3. Summit, May 15"))
  expect tab.texts(css(".passed-over li")) == [15, 22].map(day => {
    "Stroll, May {day}, was left to the vote. It's free and had no newcomers, and Summit, May {day} has more ticks."
  })
}

test "a round doesn't say that nothing else could be afforded if something waited" {
  tab = open_count(100, club: peak_ridge_and_woods())
  tab.click("Next round")
  expect tab.texts(css(".story")) == [
    "Its $200 falls on 2 supporters, at a fare of $100. All else that could be afforded on a free date was passed over.",
  ]
  expect tab.texts(css(".passed-over b")) == ["Ridge, May 8"]
}

test "the top-up rounds are numbered on from the purchases, and each shows its sums" {
  tab = open_topped_up(rival_top_ups(woods_day: 15))
  tab.click("The count")
  expect tab.texts(css(".purchases span")) == ["1. Peak"]
  expect tab.texts(css(".top-ups .line > *")) == ["2. Woods", "$30 top-up", "3. Ridge", "$0 top-up"]
  expect tab.texts(css(".purses .left")) == [50, 50, 50, 100, 100, 100].map(it => "${it} left")
  expect tab.has_text(css(".unspent"), "$30 stays unspent.")
  expect not tab.has_text(css(".leftover"), "stays in the shares")

  tab.click("Next round")
  expect tab.is_visible("Round 2: Woods") and tab.is_focused("Next round")
  expect tab.texts(css(".story")) == [
    "It has 2 newcomers, and every member gets a top-up of $30. Its $260 falls on 2 supporters, at a fare of $130. That leaves $190 unspent.",
  ]
  expect tab.texts(css("small.paid")) == ["pays $130", "pays $130"]
  expect tab.texts(css(".purses .left")) == [80, 80, 80, 0, 0, 130].map(it => "${it} left")
  expect tab.attribute(css(".purses li:nth-child(6) .by-shares"), "style") == "width: 100%;"

  tab.click(css(".top-ups span", text: "3. Ridge"))
  expect tab.texts(css(".line[aria-pressed=true] span")) == ["3. Ridge"]
  expect tab.texts(css(".story")) == [
    "It has 0 newcomers, and every member gets a top-up of $0. Its $160 falls on 3 supporters, at a fare of $53.34. That leaves $30 unspent.",
  ]
  expect tab.texts(css("small.paid")) == ["pays $53.33", "pays $53.33", "pays $53.34"]
  expect tab.is_disabled("Next round")
}

test "if the shares buy nothing, the first round is a top-up, listed after the vote" {
  tab = open_topped_up(vote_then_top_up(), percent: 50)
  tab.click("The count")
  expect tab.texts(css(".order li span")) == ["Ridge", "1. Lake"]
  expect tab.is_visible("Round 1: Lake") and tab.is_disabled("Previous round")
  expect tab.texts(css(".story")) == [
    "It has 1 newcomer, and every member gets a top-up of $235. Its $310 falls on 1 supporter, at a fare of $310. That leaves $50 unspent.",
  ]
}

test "the example's top-ups are rounds 10 and 11" {
  tab = open_topped_up(example.ramblers())
  tab.click("The count")
  expect tab.texts(css(".top-ups .line > *"))
    == ["10. Abbey Towpath", "$15.98 top-up", "11. Seven Falls", "$32.55 top-up"]
  tab.click(css(".top-ups li:first-child button"))
  expect tab.has_text(css(".story"), "at a fare of $95.39. That allows for")
}

test "the count tells outings that share a name apart by date, and gives no other a date" {
  var walkers = rival_top_ups(woods_day: 15)
  (walkers.outings[0].name, walkers.outings[1].name) = ("Summit", "Summit")
  tab = open_topped_up(walkers)
  tab.click("The count")
  expect tab.texts(css(".order li span")) == ["1. Summit, May 1", "2. Woods", "3. Summit, May 8"]
  expect tab.is_visible("Round 1: Summit, May 1")
  expect tab.has_text(css(".story"), "The next cheapest was Summit, May 8, at $53.34.")

  slide(tab, 0)
  expect tab.texts(css(".elected span")) == ["Summit, May 1", "Summit, May 8", "Woods"]
}

test "a booked outing is listed first, and the rounds still start at one" {
  tab = open_count(100, club: booked_lake())
  expect tab.texts(css(".order h3"))
    == ["Already booked", "Next, from equal shares", "Then, by the vote"]
  expect tab.texts(css(".order .line > *")) == ["Lake", "$240", "1. Peak", "$66.67"]
  expect tab.is_visible(
    "The club pays $240 before any shares are made, which leaves $360 for the slider to divide."
  )
  expect tab.is_visible("Round 1: Peak") and tab.texts(css(".purses .left"))[3] == "$90 left"
}

test "booked outings are listed by date, with their dates if they share a name" {
  var walkers = with_booked(outvoted_strollers(), ["Peak", "Lake", "Woods"])
  walkers.outings[2].name = "Peak"
  expect open_count(0, club: walkers).texts(css(".booked span"))
    == ["Peak, May 1", "Woods", "Peak, May 15"]
}

test "an outing waits in the first round if all its supporters have a booked one" {
  var rivals = Club { ..with_booked(peak_ridge_and_woods(), ["Peak"]), budget: 600_00 }
  for at, cost in [100_00, 150_00, 160_00] { rivals.outings[at].cost = cost }
  tab = open_count(100, club: rivals)
  expect tab.is_visible("Round 1: Woods")
    and tab.texts(css(".passed-over li"))
      == ["Ridge, May 8, at $50, waited for Woods, which had more newcomers (2 to 0)."]
}

test "the count doesn't say to move the slider if the bookings leave the shares nothing to do" {
  (walkers, says_to_move) = each(
    (booked_lake(), true),
    (Club { ..booked_lake(), budget: 240_00 }, false),
    (with_booked(outvoted_strollers(), ["Peak", "Lake", "Woods"]), false),
  )
  tab = open_count(0, club: walkers)
  expect tab.has_text(css(".round"), "Shares of $0 buy nothing.")
  expect tab.has_text(css(".round"), "Move the slider") == says_to_move
}
