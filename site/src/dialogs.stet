// Which dialog is open.
import ./club { Outing }

// A form holds the record as it was when the form opened, or none for a new one.
pub type Open = receipt(outing_id: Size) | outing_form(Outing?)

pub var shown: Open? = none

pub fn open(dialog: Open) { @shown = dialog }
pub fn close() { @shown = none }
