import json
import test_tabs { css, open_tab, role }
import ./fixtures { booked_lake, booked_picnic, outvoted_strollers, peak_and_lake, rival_top_ups }
import ./pages { add_outing, open_club, open_outing, open_topped_up, pick, remove_outing }

with test_tabs

test "a receipt lists just the supporters, with what each pays" {
  tab = open_club(outvoted_strollers(), percent: 100)
  open_outing(tab, "Ridge")
  expect tab.has_text(css(".reason"), "Nobody pays more than $85.")
  expect tab.texts(css(".supporters span")) == ["Ann", "Bo", "Cy"]
  expect tab.texts(css(".supporters b")) == ["$85", "$85", "$40"]
  tab.click("Close")

  open_outing(tab, "Lake")
  expect tab.texts(css(".supporters li > *")) == ["Cy", "$60", "Di", "$60"]
  tab.press("escape")
  expect not tab.is_visible(role(:dialog))
}

test "nobody is charged for an outing that the vote chose" {
  tab = open_club(outvoted_strollers())
  open_outing(tab, "Ridge")
  expect tab.has_text(css(".reason"), "Chosen by the popularity vote")
  expect tab.texts(css(".supporters li > *")) == ["Ann", "Bo", "Cy"]
}

test "an outing that costs too much says what's left to pay for it" {
  tab = open_club(outvoted_strollers(), percent: 70)
  open_outing(tab, "Peak")
  expect tab.has_text(css(".reason"), "have $150 left in their shares, and the vote has $70.")
}

test "an outing that wasn't chosen says which has its date, or that nobody ticked it" {
  set_time_limit(120s)
  tab = open_tab("/")
  open_outing(tab, "Bluebell Wood")
  expect tab.texts(css(".reason")) == ["Not chosen, and Raven Crag has its date."]
  tab.click("Close")

  add_outing(tab, "Caves", "2027-06-01", "10")
  open_outing(tab, "Caves")
  expect tab.texts(css(".reason")) == ["Not chosen, because nobody ticked it."]
}

test "the receipt of an outing from a top-up round has the top-up, the fare and each payment" {
  tab = open_topped_up(rival_top_ups(woods_day: 15))
  open_outing(tab, "Woods")
  expect tab.texts(css(".reason.chosen")) == [
    "Chosen with a top-up of $30 for every member, and paid by its supporters. Nobody pays more than the fare of $130.",
  ]
  expect tab.texts(css(".supporters li > *")) == ["Di", "$130", "Ed", "$130"]
  tab.click("Close")

  open_outing(tab, "Ridge")
  expect tab.has_text(css(".reason"), "a top-up of $0 for")
  expect tab.texts(css(".supporters b")) == ["$53.33", "$53.33", "$53.34"]
}

test "with the switch on, an outing that costs too much is compared with what's unspent" {
  tab = open_topped_up(peak_and_lake(lake_cost: 180_01))
  expect tab.texts(css(".verdict")) == ["Paid from shares", "Not enough money"]
  open_outing(tab, "Lake")
  expect tab.texts(css(".reason"))
    == ["Not chosen. It costs $180.01, which is more than the $180 that's unspent."]
}

test "a booked outing's receipt lists who ticked it, and no ballot pays for it" {
  tab = open_topped_up(booked_lake(), percent: 50)
  open_outing(tab, "Lake")
  expect tab.texts(css(".reason.chosen"))
    == ["Already booked. The club pays for it before any shares are made."]
  expect tab.texts(css(".supporters li > *")) == ["Di"]
  tab.click("Close")

  tab.click("Di: 1 outing")
  expect tab.has_text(
    css(".account"),
    "Has spent $0 of a $45 share and $21.67 of top-ups, and has $66.67 left.",
  )
  expect tab.texts(css(".charge")) == List.filled(3, "In the season")
}

test "a booked outing's receipt says so if nobody ticked it" {
  tab = open_club(booked_picnic())
  open_outing(tab, "Picnic")
  expect tab.texts(css("dialog :is(.reason, .muted)"))
    == ["Already booked. The club pays for it before any shares are made.", "Nobody ticked it."]
}

test "on a phone, a long receipt opens at its title" {
  tab = open_tab("/")
  tab.resize(360, 640)
  open_outing(tab, "Mount Aldous")
  expect tab.bounding_box(css("dialog h2")).y >= tab.bounding_box(css("dialog")).y
}

test "a receipt whose outing was removed doesn't come back for the next to have its id" {
  first = open_club(outvoted_strollers())
  open_outing(first, "Peak")
  second = open_tab("/")
  remove_outing(second, "Peak")
  expect first.count(css("dialog")) == 0

  pick(first, "Load the example")
  first.click("Replace")
  expect first.texts(css("dialog h2")) == []
}

test "a receipt closes for good just when its own outing goes or changes" {
  set_time_limit(120s)
  at = each(0, 1)
  var changed = outvoted_strollers()
  if each(true, false) {
    _ = changed.outings.remove(at)
  } else {
    changed.outings[at].name = "Caves"
  }

  tab = open_club(outvoted_strollers())
  open_outing(tab, "Peak")
  for saved in [changed, outvoted_strollers()] {
    tab.store(:unsent, "club", json.encode(saved))
    expect tab.count(css("dialog")) == if at == 0 { 0 } else { 1 }
  }
}
