// Which dialog is open.
import ./club { Club, Member, Outing }
import ./planner

// A dialog holds the record as it was when the dialog opened, or none for a new one.
pub type Open =
  | receipt(Outing)
  | outing_form(Outing?)
  | member_form(Member?)
  | club_form(before: Club, is_new: Bool)

pub var shown: Open? = none

task close_stale_receipt {
  run while @shown is some(:receipt(outing)) and not planner.club.outings.has(outing)

  close()
}

pub fn open(dialog: Open) { @shown = dialog }
pub fn close() { @shown = none }
