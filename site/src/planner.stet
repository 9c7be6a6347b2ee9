// The page's state: the club, the slider, the switch, and the season that follows from them.
import storage
import time
import extra/undo
import ./club { Club, Outing }
import ./example
import ./season { Percent, plan }
import ./sweep { Stop }
import ./words

var history = undo.History<Club>.new(max_steps: 200)

// Only :unsent outlasts a browser that's killed. Undo would erase another tab's work, so that tab's
// change ends this one's history.
live saved_club =
  storage.slot("club", example.ramblers(), area: :unsent, on.outside_change: @history.clear())

// Where earlier releases kept the club. It stands in until the first change, and is never written.
live former_club = storage.slot("club", example.ramblers())
live saved_percent = storage.slot("percent", Percent(0))
live saved_spends_rest = storage.slot("spends_rest", false)

pub live club = @saved_club.found else @former_club.value
pub live is_example = @club == example.ramblers()

pub live is_unreadable =
  @saved_club.is_unreadable or (@saved_club.found is none and @former_club.is_unreadable)

pub live is_unsaved = @saved_club.has_failed
pub live percent = @saved_percent.value
pub live spends_rest = @saved_spends_rest.value
pub live season = plan(@club, @percent, @spends_rest)
pub live left_out = @season.left_out(@club)
live shows_years = @club.spans_years()
live ambiguous_outings = @club.ambiguous_outings()
pub live can_undo = @history.can_undo()
pub live can_redo = @history.can_redo()

// For a large club, the stops lag a moment behind each change.
pub var stops = List<Stop>()
pub var are_stops_stale = true

task count_stops {
  restart on @club, @spends_rest

  @are_stops_stale = true
  var counted = List<Stop>()
  for setting in 0..=100 by sweep.step {
    if sweep.is_slow(@club) { await sleep(20ms) }
    counted.push(sweep.stop_at(@club, setting, @spends_rest))
  }

  @stops = counted
  @are_stops_stale = false
}

// Changes the club as one step for Undo. If the change fails, the club stays as it was.
pub fn change<E>(make_change: fn(edit Club) fails E) fails E {
  var newest = newest_club()
  @history.change(edit newest, make_change)
  save(newest)
}

pub fn undo_change() {
  var newest = newest_club()
  if @history.undo(edit newest) { save(newest) }
}

pub fn redo_change() {
  var newest = newest_club()
  if @history.redo(edit newest) { save(newest) }
}

// A club that can't be read may be someone's only copy, so only `start_again` writes over it.
fn save(changed: Club) {
  if not @is_unreadable { @saved_club.set(changed) }
}

pub fn start_again() {
  // A slot doesn't save its default over text that it can't read.
  _ = Storage.set(:unsent, "club", none)
  @history.clear()
  @saved_club.set(example.ramblers())
}

pub fn saved_text() -> Text? {
  if Storage.get(:unsent, "club") is some(text) { text } else { Storage.get(:local, "club") }
}

// This tab may not have heard yet of what another has saved.
pub fn newest_club() -> Club {
  @saved_club.read_again()
  @former_club.read_again()
  @club
}

pub fn slide_to(percent: Percent) { @saved_percent.set(percent) }
pub fn set_spends_rest(is_on: Bool) { @saved_spends_rest.set(is_on) }

pub fn money(cents: Int) -> Text { words.money(cents, @club.currency) }

// Every date on the page comes from one of these, so that a mistyped year can be seen.
pub fn short_date(date: time.Date) -> Text { words.short_date(date, @shows_years) }
pub fn day(date: time.Date) -> Text { words.day(date, @shows_years) }

// A club may offer the same walk twice, so a name alone doesn't say which outing is meant.
pub fn title(outing: Outing) -> Text { "{outing.name}, {short_date(outing.date)}" }

// The name alone, where that's enough.
pub fn short_title(outing: Outing) -> Text {
  if @ambiguous_outings.has(outing.id) { title(outing) } else { outing.name }
}
