// Every way to write over a part of the club, for the tests of saving to try in turn.
import json
import test_tabs { BrowserTab, css }
import ./club { Club, Member, Outing }
import ./fixtures { outvoted_strollers }
import ./pages { choose_file, edit_outing, fill_in_club, open_club, pick }

pub table Overwrite | has_dialog: Bool {
  tick              | false
  move              | false
  raise             | false
  details           | true
  edit_outing       | true
  keep_ticks        | true
  clear_ticks       | true
  remove_outing     | true
  edit_member       | true
  remove_member     | true
  new_club          | true
  load_example      | true
  open_file         | true
}

// Takes every step but the last, and returns what's left to click.
pub fn begin(overwrite: Overwrite, has_unsaved: Bool = false) -> (BrowserTab, Text) {
  var walkers = outvoted_strollers()
  if overwrite == :move { walkers.budget = 650_00 }
  tab = open_club(walkers)
  if has_unsaved { rename_unsaved(tab) }
  match overwrite {
    :tick => tab.click("Members' ticks")
    :move | :raise => {}
    :details => tab.click("Budget")
    :edit_outing | :remove_outing => edit_outing(tab, "Lake")
    :keep_ticks | :clear_ticks => {
      edit_outing(tab, "Lake")
      tab.type("Terrain", "summit")
      tab.click("Save")
    }
    :edit_member | :remove_member => tab.click("Ed: 0 outings")
    :new_club => {
      pick(tab, "New club…")
      fill_in_club(tab, "Trampers", "1")
    }
    :load_example => pick(tab, "Load the example")
    :open_file => choose_file(tab, json.encode(outvoted_strollers()))
  }

  last_click: Text = match overwrite {
    :tick => "Ed: Peak, May 1"
    :move => css(".suggestion", showing: "Move")
    :raise => css(".suggestion", showing: "Raise")
    :details | :edit_outing | :edit_member | :new_club => "Save"
    :keep_ticks => "Keep ticks"
    :clear_ticks => "Clear ticks"
    :remove_outing | :remove_member => "Remove"
    :load_example | :open_file => "Replace"
  }

  (tab, last_click)
}

fn rename_unsaved(tab: BrowserTab) {
  tab.set_storage_full(true)
  tab.click("Budget")
  tab.type("Name", "Five Unsaved Walkers")
  tab.click("Save")
  tab.set_storage_full(false)
}

pub fn changed_throughout() -> Club {
  walkers = outvoted_strollers()
  Club {
    name: "Renamed",
    currency: :euro,
    budget: 900_00,
    outings: walkers.outings.map(it => Outing { ..it, cost: 1_00 }),
    members: walkers.members.map(it => Member { ..it, name: "{it.name} Lee" }),
  }
}
