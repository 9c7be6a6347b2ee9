// Two tabs take steps at random, while the storage fills and empties. After each step, what they
// show is compared with what's saved.
import json
import random
import test_tabs { BrowserTab, css, open_tab }
import ./club { Club }
import ./fixtures { five_walkers }
import ./pages { open_club }

with test_tabs

type Step = tick | undo | redo | reload | keep_own | keep_other

// Ticks come more often, so that the other steps have something to act on.
const steps: List<Step> = Step.all + [Step.tick, :tick, :tick, :undo]

// Only Ed's ticks are changed, so they stand for the whole club.
const boxes = ["Ed: Peak, May 1", "Ed: Ridge, May 8", "Ed: Lake, May 15", "Ed: Woods, May 8"]

fn shown_club(tab: BrowserTab) -> List<Bool> { boxes.map(box => tab.is_checked(box)) }

fn saved_club(tab: BrowserTab) -> List<Bool> {
  text = tab.stored(:unsent, "club") else panic("the club has gone")
  saved = json.try_decode<Club>(text) else panic("the club can't be read")
  saved.outings.map(outing => saved.members[4].has_ticked(outing))
}

fn is_warning(tab: BrowserTab) -> Bool { tab.count(css("main > .alert")) > 0 }
fn is_asking(tab: BrowserTab) -> Bool { tab.count(css("main > .alert"), showing: "Which") > 0 }

// Returns false if the page doesn't offer that step now.
fn take_step(tab: BrowserTab, step: Step, roll: Int) -> Bool {
  target = match step {
    :tick => boxes[roll % boxes.size]
    :undo => if tab.is_enabled("Undo") { "Undo" } else { return false }
    :redo => if tab.is_enabled("Redo") { "Redo" } else { return false }
    :keep_own => if is_asking(tab) { "Keep this tab's club" } else { return false }
    :keep_other => if is_asking(tab) { "Keep the other tab's club" } else { return false }
    :reload => {
      tab.reload()
      "Members' ticks"
    }
  }

  tab.click(target)
  true
}

test "whatever two tabs do, neither loses work without asking" {
  set_time_limit(300s)
  var dice = random.new(each(1, 2, 3, 4))
  tabs = [open_club(five_walkers()), open_tab("/")]
  for tab in tabs { tab.click("Members' ticks") }

  // Whether each tab has changes of its own that a save by the other has overtaken.
  var is_overtaken = [false, false]
  for _ in 0..100 {
    at = dice.below(2)
    (tab, other) = (tabs[at], tabs[1 - at])
    (step, is_full) = (steps[dice.below(steps.size)], dice.below(3) == 0)
    (was_saved, was_own, was_others) = (saved_club(tab), shown_club(tab), shown_club(other))
    for it in tabs { it.set_storage_full(is_full) }
    if not take_step(tab, step, dice.below(1000)) { continue }

    saved = saved_club(tab)
    if step is :keep_own | :keep_other | :reload { is_overtaken[at] = false }
    if step is :keep_own { expect shown_club(tab) == was_own }
    if step is :keep_other | :reload { expect shown_club(tab) == was_saved }

    // An overtaken tab saves nothing, and any other saves all that it can.
    if is_overtaken[at] {
      expect saved == was_saved
    } else if not is_full {
      expect saved == shown_club(tab)
    }

    // The other tab keeps what it couldn't save, and otherwise follows.
    has_own = is_overtaken[1 - at] or was_others != was_saved
    expect shown_club(other) == if has_own { was_others } else { saved }
    if saved != was_saved { is_overtaken[1 - at] = shown_club(other) != saved }

    for i, it in tabs {
      expect is_asking(it) == is_overtaken[i]
      expect is_warning(it) == (is_overtaken[i] or shown_club(it) != saved)
    }
  }
}
