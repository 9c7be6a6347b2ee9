// Which dialog is open.

pub type Open = receipt(outing_id: Size)

pub var shown: Open? = none

pub fn open(dialog: Open) { @shown = dialog }
pub fn close() { @shown = none }
