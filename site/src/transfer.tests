import json
import test_tabs { css, open_tab }
import ./fixtures { booked_lake, outvoted_strollers, peak_and_lake }
import ./pages {
  choose_file, headline, open_club, open_topped_up, pick, slide, spending, the_slider, the_switch,
}

with test_tabs

test "a club that's saved to a file opens in another browser" {
  tab = open_club(outvoted_strollers())
  pick(tab, "Save to a file")
  other = open_tab("/", browser: "other")
  choose_file(other, tab.downloads()[0].body)
  expect headline(other) == "2 of 5 members have nothing to join"
  expect other.stored(:unsent, "club") == json.encode(outvoted_strollers())
}

test "a file shows the same season in another browser, and Undo leaves its setting" {
  tab = open_club(example.ramblers(), percent: 100)
  pick(tab, "Save to a file")
  other = open_tab("/", browser: "other")
  choose_file(other, tab.downloads()[0].body)
  expect other.value(the_slider) == "100"
  expect spending(other) == "9 outings for $3,780 of $4,500"
  expect other.texts(css(".verdict")) == tab.texts(css(".verdict"))

  choose_file(other, club_file.write_club(outvoted_strollers(), 0, false))
  other.click("Undo")
  expect other.texts(css(".club-name")) == ["Alder Valley Ramblers"]
    and other.value(the_slider) == "0"
}

test "a file with no setting opens, and leaves the slider where it is" {
  tab = open_tab("/")
  slide(tab, 40)
  choose_file(
    tab,
    `{"stet_version":3,"name":"Old","currency":"dollar","budget":100,"outings":[],"members":[]}`,
  )
  expect tab.texts(css(".club-name")) == ["Old"] and tab.value(the_slider) == "40"
}

test "a setting between the slider's stops is shown as it is" {
  tab = open_tab("/")
  choose_file(tab, club_file.write_club(outvoted_strollers(), 37, false))
  expect tab.value(the_slider) == "37" and tab.is_visible("37%, $37 a member")
}

test "a file whose setting is 101 is refused, and the club and the slider stay" {
  tab = open_club(outvoted_strollers(), percent: 40)
  choose_file(
    tab,
    club_file.write_club(example.ramblers(), 100, false).replace(`"percent":100`, `"percent":101`),
  )
  expect tab.is_visible("That file's slider setting isn't a whole number from 0 to 100.")
  expect tab.stored(:unsent, "club") == json.encode(outvoted_strollers())
    and tab.value(the_slider) == "40"
}

test "a file sets the slider and the switch only if it replaces the club" {
  set_time_limit(120s)
  (meanwhile, answer, setting) = each(
    (json.encode(outvoted_strollers()), "Replace", "100"),
    (json.encode(outvoted_strollers()), "Cancel", "40"),
    (json.encode(Club { ..outvoted_strollers(), name: "Renamed" }), "Replace", "40"),
    (Text("[]"), "Replace", "40"),
  )
  tab = open_topped_up(outvoted_strollers(), percent: 40)
  choose_file(tab, club_file.write_club(example.ramblers(), 100, false))
  tab.store(:unsent, "club", meanwhile, is_heard: false)
  tab.click(answer)
  expect tab.stored(:unsent, "percent") == setting
  expect tab.stored(:unsent, "spends_rest") == "{setting == "40"}"
}

test "a file keeps the switch on in another browser, and Undo leaves it on" {
  tab = open_topped_up(peak_and_lake())
  pick(tab, "Save to a file")
  other = open_tab("/", browser: "other")
  choose_file(other, tab.downloads()[0].body)
  expect other.is_checked(the_switch()) and other.texts(css(".chosen strong")) == ["Peak", "Lake"]

  other.click("Undo")
  expect other.texts(css(".club-name")) == ["Alder Valley Ramblers"]
  expect other.is_checked(the_switch())
}

test "a file from before the switch turns it off, and shows the season that it had" {
  setting = each(`"percent":100,`, "")
  tab = open_topped_up(example.ramblers())
  choose_file(tab, json.encode(peak_and_lake()).replace(`"budget":`, setting + `"budget":`))
  expect not tab.is_checked(the_switch())
  expect spending(tab) == "1 outing for $120 of $300"
}

test "a file keeps its bookings in another browser" {
  tab = open_club(booked_lake(), percent: 100)
  pick(tab, "Save to a file")
  other = open_tab("/", browser: "other")
  choose_file(other, tab.downloads()[0].body)
  expect spending(other) == "2 outings for $440 of $600"
  expect other.texts(css(".verdict")) == ["Paid from shares", "Already booked", "Not enough money"]
}

const before_bookings = `{"stet_version":3,"name":"Lake Party","currency":"dollar","budget":60000,`
  + `"outings":[{"id":0,"name":"Peak","date":"2027-05-01","cost":20000,"terrain":"hills"},`
  + `{"id":1,"name":"Lake","date":"2027-05-08","cost":24000,"terrain":"hills"},`
  + `{"id":2,"name":"Ridge","date":"2027-05-15","cost":15000,"terrain":"hills"}],`
  + `"members":[{"id":0,"name":"Ann","ticks":[0,2]},{"id":1,"name":"Bo","ticks":[0,2]},`
  + `{"id":2,"name":"Cy","ticks":[0]},{"id":3,"name":"Di","ticks":[1]}]`

test "a file or club from before bookings opens with nothing booked, and the season that it had" {
  tab = open_tab("/")
  if each(true, false) {
    choose_file(tab, before_bookings + `,"percent":100,"spends_rest":false}`)
  } else {
    slide(tab, 100)
    tab.store(:unsent, "club", before_bookings + "}")
    tab.reload()
  }

  expect tab.texts(css(".verdict")) == ["Paid from shares", "Not enough money", "Paid from shares"]
  expect tab.texts(css(".person b")) == ["Di"] and tab.count(css(".by-booking")) == 0
}

test "a file whose switch is yes is refused, and the club, the slider and the switch stay" {
  is_on = each(true, false)
  tab = open_club(outvoted_strollers(), percent: 40)
  if is_on { tab.click(the_switch()) }
  choose_file(tab, club_file.write_club(peak_and_lake(), 100, true).replace("true", `"yes"`))
  expect tab.is_visible("That file's setting for Spend what's left isn't true or false.")
  expect tab.stored(:unsent, "club") == json.encode(outvoted_strollers())
    and tab.value(the_slider) == "40"
  expect tab.is_checked(the_switch()) == is_on
}

test "a damaged file is refused, and the club is kept" {
  good = json.encode(outvoted_strollers())
  damaged = each("hello", good.replace(`"id":1`, `"id":0`), good.replace("24000", "-24000"))
  tab = open_club(outvoted_strollers())
  choose_file(tab, damaged)
  expect tab.is_visible("That isn't a club that was saved from this page.")
  expect tab.stored(:unsent, "club") == good
}

test "a file with two members named Ann is refused, and the club is kept" {
  good = json.encode(outvoted_strollers())
  tab = open_club(outvoted_strollers())
  choose_file(tab, good.replace("Bo", "Ann"))
  expect tab.is_visible(
    "That file has two members named Ann. Remove one, or add an initial to tell them apart."
  )
  expect tab.stored(:unsent, "club") == good
}

test "a club of one's own is replaced only after a question, and Undo brings it back" {
  tab = open_club(outvoted_strollers())
  pick(tab, "Load the example")
  tab.click("Cancel")
  expect tab.texts(css(".club-name")) == ["Five Walkers"]
  pick(tab, "Load the example")
  tab.click("Replace")
  expect tab.texts(css(".club-name")) == ["Alder Valley Ramblers"]
  tab.click("Undo")
  expect tab.texts(css(".club-name")) == ["Five Walkers"]
}

test "a file replaces a club of one's own after a question, each time that it's chosen" {
  set_time_limit(120s)
  tab = open_club(outvoted_strollers())
  for (answer, shown) in [("Cancel", "Five Walkers"), ("Replace", "Trampers")] {
    choose_file(tab, json.encode(Club { ..outvoted_strollers(), name: "Trampers" }))
    tab.click(answer)
    expect tab.texts(css(".club-name")) == [shown]
  }
}

test "the copied program has the chosen outings by date, and who would join each" {
  tab = open_club(outvoted_strollers(), percent: 60)
  pick(tab, "Copy the program")
  expect tab.copied()
    == "Five Walkers: $200 of $500\n\nSat, May 8, 2027: Woods ($80)\nEd\n\nSat, May 15, 2027: Lake ($120)\nCy, Di\n"
}
