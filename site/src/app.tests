import random
import test_tabs { BrowserTab, css, open_tab }
import ./audit { expect_rules_are_kept }
import ./example
import ./fixtures { member, outing, outvoted_strollers, rival_top_ups, with_booked }
import ./pages {
  book, edit_outing, headline, open_club, open_topped_up, set_budget, slide, spending, the_switch,
}
import ./club

with test_tabs

test "the example in the README runs as shown" {
  set_time_limit(120s)
  tab = open_tab("/")
  expect spending(tab) == "8 outings for $4,440 of $4,500"
  expect headline(tab) == "12 of 30 members have nothing to join"
  slide(tab, 100)
  expect spending(tab) == "9 outings for $3,780 of $4,500"
  expect headline(tab) == "Everyone has an outing to join"
  tab.click(the_switch())
  expect spending(tab) == "11 outings for $4,420 of $4,500"
}

test "every part fits a phone, even with the longest names and the largest budget" {
  set_time_limit(120s)
  var walkers = outvoted_strollers()
  long = "W".repeat(60)
  (walkers.name, walkers.budget) = (long, 1_000_000_00)
  walkers.outings[1].name = long
  walkers.members[4].name = long
  walkers.outings[2] = club.Outing { ..walkers.outings[2], name: long, is_booked: true }
  tab = open_club(walkers, percent: 50)
  if each(false, true) { tab.click(the_switch()) }
  tab.resize(360, 740)
  for shown in Part.all {
    tab.click(shown.label)
    expect not tab.overflows_horizontally(css("html"))
  }
}

test "every dialog opens at its title, however little of it fits" {
  set_time_limit(120s)
  var walkers = outvoted_strollers()
  for id in 5..30 {
    walkers.outings.push(outing(id, "Walk {id}", id, 1))
    walkers.members.push(member(id, "Member {id}", [0]))
  }

  tab = open_club(walkers)
  tab.resize(640, 320)
  tab.click(
    each(
      css(".outing strong", text: "Peak"),
      css(".person b", text: "Ed"),
      "Budget",
      "Add an outing",
    )
  )
  expect tab.bounding_box(css("dialog h2")).y >= tab.bounding_box(css("dialog")).y
}

test "the page survives random use, and what it shows keeps the rules" {
  set_time_limit(300s)
  tab = open_club(outvoted_strollers(), percent: each(0, 100))
  for _ in 0..3 {
    tab.run_random_steps(20)
    expect_rules_are_kept(tab)
  }
}

test "what the page shows of several top-up rounds keeps the rules" {
  set_time_limit(300s)
  (walkers, percent) = each((rival_top_ups(woods_day: 15), 100), (example.ramblers(), 40))
  tab = open_topped_up(walkers, percent)
  expect tab.count(css(".verdict.by-top-ups")) >= 2
  expect_rules_are_kept(tab)
}

test "what the page shows of a booking and the rounds after it keeps the rules" {
  set_time_limit(300s)
  tab = open_topped_up(with_booked(rival_top_ups(woods_day: 15), ["Ridge"]), percent: each(50, 100))
  expect tab.count(css(".verdict.by-booking")) == 1 and tab.count(css(".verdict.by-top-ups")) >= 1
  expect_rules_are_kept(tab)
}

type Step =
  | slide
  | switch
  | tick
  | set_budget
  | edit_outing
  | book
  | add_member
  | remove_member
  | undo
  | reload

fn take_step(tab: BrowserTab, step: Step, roll: Int) {
  match step {
    :slide => slide(tab, 50 + 5 * (roll % 11))
    :switch => tab.click(the_switch())
    :tick => {
      tab.click("Members' ticks")
      row = ".ballots tr:nth-child({1 + roll % 3} of :has(.name))"
      tab.click(css("{row} > :nth-child({1 + roll % 4} of :has(.tick)) input"))
    }
    :set_budget => set_budget(tab, "{400 + roll % 600}.01")
    :edit_outing => {
      edit_outing(tab, outvoted_strollers().outings[roll % 4].name)
      tab.type("Date", ["2027-05-01", "2027-05-08", "2028-05-08"][roll % 3])
      tab.type("Cost of the bus ($)", "{roll % 200}.{(roll % 97).zero_pad(2)}")
      tab.click("Save")
      if tab.is_visible("Keep ticks") { tab.click(["Keep ticks", "Clear ticks"][roll % 2]) }
    }
    :book => {
      book(tab, outvoted_strollers().outings[roll % 4].name)
      expect tab.count(css(".verdict.by-booking")) == 1
    }
    :add_member => {
      tab.click("Members' ticks")
      tab.click("Add a member")
      tab.type("Name", "Al {roll}")
      tab.click(css(".choices label:nth-child({1 + roll % 4}) input"))
      tab.click("Save")
    }
    :remove_member => {
      tab.click("Members' ticks")
      tab.click(css(".ballots tr:nth-child({1 + roll % 3} of :has(.name)) .name"))
      tab.click("Remove")
    }
    :undo => if tab.is_enabled("Undo") { tab.click("Undo") }
    :reload => tab.reload()
  }
}

// Random clicks seldom fill in a form, so this makes each kind of change, in a random order.
test "what the page shows keeps the rules after every change" {
  set_time_limit(300s)
  var dice = random.new(each(1, 2, 3))
  var steps: List<Step> = Step.all
  dice.shuffle(edit steps)
  tab = open_club(outvoted_strollers(), percent: 80)
  for step in steps {
    tab.click("The season")
    take_step(tab, step, dice.below(100_000))
    expect_rules_are_kept(tab)
  }
}
