// Two tabs take steps at random, while the storage fills and empties. After each step, what they
// show is compared with what's saved.
import json
import random
import test_tabs { BrowserTab, css, open_tab }
import ./club { Club }
import ./fixtures { outvoted_strollers }
import ./pages { has_warning, is_asking, open_club, slide, the_slider }

with test_tabs

type Step = tick | undo | redo | slide | reload | keep_own | keep_other

// Ticks come more often, so that the other steps have something to act on.
const steps: List<Step> = Step.all + [Step.tick, :tick, :tick, :undo]

// Only Ed's ticks are changed, so they stand for the whole club.
const boxes = ["Ed: Peak, May 1", "Ed: Ridge, May 8", "Ed: Lake, May 15", "Ed: Woods, May 8"]

data State { club: List<Bool>, percent: Text }

fn shown(tab: BrowserTab) -> State {
  State { club: boxes.map(box => tab.is_checked(box)), percent: tab.value(the_slider) }
}

fn stored(tab: BrowserTab) -> State {
  text = tab.stored(:unsent, "club") else panic("the club has gone")
  club = json.try_decode<Club>(text) else panic("the club can't be read")
  State {
    club: club.outings.map(outing => club.members[4].has_ticked(outing)),
    percent: tab.stored(:unsent, "percent") else "0",
  }
}

// Returns false if the page doesn't offer that step now, or the slider is already there.
fn take_step(tab: BrowserTab, step: Step, roll: Int) -> Bool {
  target = match step {
    :tick => boxes[roll % boxes.size]
    :undo => if tab.is_enabled("Undo") { "Undo" } else { return false }
    :redo => if tab.is_enabled("Redo") { "Redo" } else { return false }
    :keep_own => if is_asking(tab) { "Keep this tab's club" } else { return false }
    :keep_other => if is_asking(tab) { "Keep the other tab's club" } else { return false }
    :slide => {
      percent = 50 * (roll % 3)
      if shown(tab).percent == "{percent}" { return false }
      slide(tab, percent)
      return true
    }
    :reload => {
      tab.reload()
      "Members' ticks"
    }
  }

  tab.click(target)
  true
}

test "whatever two tabs do, neither loses work without asking" {
  set_time_limit(300s)
  var dice = random.new(each(1, 2, 3, 4))
  tabs = [open_club(outvoted_strollers()), open_tab("/")]
  for tab in tabs { tab.click("Members' ticks") }

  // Whether each tab has changes of its own that a save by the other has overtaken.
  var is_overtaken = [false, false]
  for _ in 0..100 {
    at = dice.below(2)
    (tab, other) = (tabs[at], tabs[1 - at])
    (step, is_full) = (steps[dice.below(steps.size)], dice.below(3) == 0)
    (was_saved, was_own, was_others) = (stored(tab), shown(tab), shown(other))
    for it in tabs { it.set_storage_full(is_full) }
    if not take_step(tab, step, dice.below(1000)) { continue }

    (saved, own, others) = (stored(tab), shown(tab), shown(other))
    if step is :keep_own | :keep_other | :reload { is_overtaken[at] = false }
    if step is :keep_own { expect own == was_own }
    if step is :keep_other | :reload { expect own == was_saved }

    // An overtaken tab saves nothing, and any other saves all that it can.
    if is_overtaken[at] { expect saved == was_saved } else if not is_full { expect saved == own }

    // The other tab keeps a club that it couldn't save, and otherwise follows.
    has_own = is_overtaken[1 - at] or was_others.club != was_saved.club
    expect others.club == if has_own { was_others.club } else { saved.club }
    if saved.club != was_saved.club { is_overtaken[1 - at] = others.club != saved.club }
    expect others.percent
      == if saved.percent == was_saved.percent { was_others.percent } else { saved.percent }

    for i, it in tabs {
      expect is_asking(it) == is_overtaken[i]
      expect has_warning(it) == (is_overtaken[i] or (if i == at { own } else { others }) != saved)
    }
  }
}
