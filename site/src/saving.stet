// Keeps the club, the slider and the switch in the browser, which all of its tabs share.
//
// A tab saves after each of its own changes, and at no other time. It first calls `catch_up`, to
// find what another tab has saved, then makes the change, and then calls `save`.
import json { Json }
import storage
import ./club { Club }
import ./example
import ./history
import ./kept { Kept }
import ./season { Percent }

const club_key = "club"
const percent_key = "percent"
const spends_rest_key = "spends_rest"

// Only :unsent outlasts a browser that's killed. The slots are only read, since one whose own save
// has failed stops hearing of other tabs'. They aren't made in `setting`, since `stet check` can
// only stop a key from being renamed if it's given as a constant.
live saved_club = storage.slot(club_key, example.ramblers(), area: :unsent)
live saved_percent = storage.slot(percent_key, Percent(0), area: :unsent)
live saved_spends_rest = storage.slot(spends_rest_key, false, area: :unsent)

// Where earlier releases kept them. Each stands in until it's first changed, and is never written.
live former_club = storage.slot(club_key, example.ramblers())
live former_percent = storage.slot(percent_key, Percent(0))
live former_spends_rest = storage.slot(spends_rest_key, false)

live other_tabs = storage.watch("", on.outside_change: catch_up())

type Stored = readable(Club) | unreadable(text: Text?)

var kept_club = Kept(stored_club())
pub live slider = setting(percent_key, @saved_percent, @former_percent)
pub live switch = setting(spends_rest_key, @saved_spends_rest, @former_spends_rest)

// This is none while the saved club can't be read.
pub live club: Club? = if @kept_club.shown is :readable(shown) { shown } else { none }
pub live is_unreadable = @kept_club.shown is :unreadable(_)
pub live is_unsaved = @kept_club.is_unsaved() or @slider.is_unsaved or @switch.is_unsaved
pub live is_contested = @kept_club.is_contested

// This tab may not have heard yet of what another has saved.
pub fn catch_up() {
  @saved_club.read_again()
  @former_club.read_again()
  @slider.read_again()
  @switch.read_again()

  // Undo would erase another tab's work, so that tab's change ends this one's history.
  if @kept_club.update_keeping_unsaved(stored_club()) { history.clear() }

  // Someone who makes room by clearing the storage leaves no other club to ask about.
  if @is_contested and saved_text() is none { @kept_club.keep_own() }
}

// Saves all that's unsaved. During a contest the settings wait too, since they may have come in a
// file with this tab's club.
fn save() {
  if @is_contested { return }
  if @kept_club.is_due()
      and @kept_club.shown is :readable(shown)
      and write(club_key, json.encode(shown)) {
    @kept_club = Kept(@kept_club.shown)
  }

  @slider.write_if_due()
  @switch.write_if_due()
}

fn write(key: Str, text: Str) -> Bool { Storage.set(:unsent, key, text) }

// The caller has already caught up, to get the club that it changed. A club that can't be read may
// be someone's only copy, so no change writes over it.
pub fn set_club(take changed: Club) {
  if not @is_unreadable { @kept_club.change(:readable(changed)) }
  save()
}

pub fn start_again() {
  catch_up()
  history.clear()
  @kept_club.change(:readable(example.ramblers()))
  save()
}

pub fn keep_own_club() {
  catch_up()
  @kept_club.keep_own()
  save()
}

pub fn keep_other_club() {
  catch_up()
  history.clear()
  @kept_club = Kept(stored_club())
  @slider.drop_unsaved()
  @switch.drop_unsaved()
}

fn stored_club() -> Stored {
  if @saved_club.is_unreadable or (@saved_club.found is none and @former_club.is_unreadable) {
    return :unreadable(saved_text())
  }

  :readable(@saved_club.found else @former_club.value)
}

pub fn saved_text() -> Text? {
  if Storage.get(:unsent, club_key) is some(text) { text } else { Storage.get(:local, club_key) }
}

// The slider or the switch. Unlike the club it's never contested, since the later choice counts.
helper setting<T: Json + Copy + Equal + Owned>(
  key: Str,
  saved: storage.slot<T>,
  former: storage.slot<T>,
) {
  live stored = saved.found else former.value
  var value = Kept(@stored)

  pub live shown = @value.shown
  pub live is_unsaved = @value.is_unsaved()

  pub fn set(chosen: T) {
    catch_up()
    @value.change(chosen)
    save()
  }

  pub fn read_again() {
    saved.read_again()
    former.read_again()
    @value.update_dropping_unsaved(@stored)
  }

  pub fn write_if_due() {
    if @value.is_due() and write(key, json.encode(@shown)) { @value = Kept(@shown) }
  }

  pub fn drop_unsaved() { @value = Kept(@stored) }
}
