// Which dialog is open.
import ./club { Club, Member, Outing }

// A form holds the record as it was when the form opened, or none for a new one.
pub type Open =
  | receipt(outing_id: Size)
  | outing_form(Outing?)
  | member_form(Member?)
  | club_form(before: Club, is_new: Bool)

pub var shown: Open? = none

pub fn open(dialog: Open) { @shown = dialog }
pub fn close() { @shown = none }
