// The page's state: the club, the slider, the switch, and the season that follows from them.
import json
import storage
import extra/undo
import ./club { Club }
import ./example
import ./kept { Kept }
import ./season { Percent, plan }

var history = undo.History<Club>.new(max_steps: 200)

// Only :unsent outlasts a browser that's killed. The slots are only read, since one whose own save
// has failed stops hearing of other tabs'.
live saved_club = storage.slot("club", example.ramblers(), area: :unsent)
live saved_percent = storage.slot("percent", Percent(0), area: :unsent)
live saved_spends_rest = storage.slot("spends_rest", false, area: :unsent)

// Where earlier releases kept them. Each stands in until it's first changed, and is never written.
live former_club = storage.slot("club", example.ramblers())
live former_percent = storage.slot("percent", Percent(0))
live former_spends_rest = storage.slot("spends_rest", false)

live stored_percent = @saved_percent.found else @former_percent.value
live stored_spends_rest = @saved_spends_rest.found else @former_spends_rest.value
live other_tabs = storage.watch("", on.outside_change: catch_up())

type Stored = readable(Club) | unreadable(text: Text?)

var kept_club = Kept(stored_club())
var kept_percent = Kept(@stored_percent)
var kept_spends_rest = Kept(@stored_spends_rest)

pub live club = if @kept_club.shown is :readable(shown) { shown } else { example.ramblers() }
pub live is_example = @club == example.ramblers()
pub live is_unreadable = @kept_club.shown is :unreadable(_)

pub live is_unsaved =
  @kept_club.is_unsaved() or @kept_percent.is_unsaved() or @kept_spends_rest.is_unsaved()

pub live is_contested = @kept_club.is_contested
pub live percent = @kept_percent.shown
pub live spends_rest = @kept_spends_rest.shown
pub live season = plan(@club, @percent, @spends_rest)
pub live left_out = @season.left_out(@club)
pub live can_undo = @history.can_undo()
pub live can_redo = @history.can_redo()

// Changes the club as one step for Undo. If the change fails, the club stays as it was.
pub fn change<E>(make_change: fn(edit Club) fails E) fails E {
  var newest = newest_club()
  @history.change(edit newest, make_change)
  set_club(newest)
}

pub fn undo_change() {
  var newest = newest_club()
  if @history.undo(edit newest) { set_club(newest) }
}

pub fn redo_change() {
  var newest = newest_club()
  if @history.redo(edit newest) { set_club(newest) }
}

// A club that can't be read may be someone's only copy, so no change writes over it.
fn set_club(take changed: Club) {
  if not @is_unreadable { @kept_club.change(:readable(changed)) }
  save()
}

pub fn slide_to(percent: Percent) {
  catch_up()
  @kept_percent.change(percent)
  save()
}

pub fn set_spends_rest(is_on: Bool) {
  catch_up()
  @kept_spends_rest.change(is_on)
  save()
}

pub fn start_again() {
  catch_up()
  @history.clear()
  @kept_club.change(:readable(example.ramblers()))
  save()
}

pub fn keep_own_club() {
  catch_up()
  @kept_club.keep_own()
  save()
}

pub fn keep_other_club() {
  catch_up()
  @history.clear()
  @kept_club = Kept(stored_club())
  @kept_percent = Kept(@stored_percent)
  @kept_spends_rest = Kept(@stored_spends_rest)
}

// Saves all that's unsaved. During a contest the settings wait too, since they may have come in a
// file with this tab's club.
fn save() {
  if @is_contested { return }
  if @kept_club.is_due()
      and @kept_club.shown is :readable(shown)
      and write("club", json.encode(shown)) {
    @kept_club = Kept(@kept_club.shown)
  }

  if @kept_percent.is_due() and write("percent", json.encode(@percent)) {
    @kept_percent = Kept(@percent)
  }

  if @kept_spends_rest.is_due() and write("spends_rest", json.encode(@spends_rest)) {
    @kept_spends_rest = Kept(@spends_rest)
  }
}

fn write(key: Str, text: Str) -> Bool { Storage.set(:unsent, key, text) }

fn stored_club() -> Stored {
  if @saved_club.is_unreadable or (@saved_club.found is none and @former_club.is_unreadable) {
    return :unreadable(saved_text())
  }

  :readable(@saved_club.found else @former_club.value)
}

pub fn saved_text() -> Text? {
  if Storage.get(:unsent, "club") is some(text) { text } else { Storage.get(:local, "club") }
}

pub fn newest_club() -> Club {
  catch_up()
  @club
}

// This tab may not have heard yet of what another has saved.
fn catch_up() {
  @saved_club.read_again()
  @saved_percent.read_again()
  @saved_spends_rest.read_again()
  @former_club.read_again()
  @former_percent.read_again()
  @former_spends_rest.read_again()

  @kept_percent.follow(@stored_percent)
  @kept_spends_rest.follow(@stored_spends_rest)

  // Undo would erase another tab's work, so that tab's change ends this one's history.
  if @kept_club.hear(stored_club()) { @history.clear() }

  // Someone who makes room by clearing the storage leaves no other club to ask about.
  if @is_contested and saved_text() is none { @kept_club.keep_own() }
}
