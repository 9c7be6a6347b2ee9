// Changes to the club, with Undo and Redo.
import extra/undo
import ./club { Club }
import ./planner
import ./saving

var steps = undo.History<Club>.new(max_steps: 200)

pub live can_undo = @steps.can_undo()
pub live can_redo = @steps.can_redo()

// Changes the club as one step for Undo. If the change fails, the club stays as it was.
pub fn change<E>(make_change: fn(edit Club) fails E) fails E {
  var newest = planner.newest_club()
  @steps.change(edit newest, make_change)
  saving.set_club(newest)
}

pub fn undo_change() {
  var newest = planner.newest_club()
  if @steps.undo(edit newest) { saving.set_club(newest) }
}

pub fn redo_change() {
  var newest = planner.newest_club()
  if @steps.redo(edit newest) { saving.set_club(newest) }
}

pub fn clear() { @steps.clear() }
