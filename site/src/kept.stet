// A value that the browser keeps for all its tabs, as one tab knows it.

// `shown` runs ahead of `saved` when a save fails. If another tab saves meanwhile, the value is
// contested, and stays so until someone says which to keep.
pub type Kept<T> { pub readonly saved: T, pub readonly shown: T, pub readonly is_contested: Bool }

pub fn Kept.new<T: Copy + Equal>(saved: T) -> Kept<T> {
  claim identical(result, Kept { saved, shown: saved, is_contested: false })

  Kept { saved, shown: saved, is_contested: false }
}

pub fn Kept.is_unsaved<T: Equal>(self) -> Bool { @is_contested or @shown != @saved }

// Whether `shown` should be written over what's saved.
pub fn Kept.is_due<T: Equal>(self) -> Bool {
  claim result == (@shown != @saved and not @is_contested)

  @is_unsaved() and not @is_contested
}

pub fn Kept.change<T>(edit self, take value: T) {
  claim identical(self, Kept { ..old self, shown: value })

  @shown = value
}

// Takes in what the browser holds now, and returns whether another tab has changed that. If this
// tab has an unsaved value too, it stays on show, and is contested.
pub fn Kept.update_keeping_unsaved<T: Copy + Equal>(edit self, take newest: T) -> Bool {
  claim result == (newest != old @saved)
  claim if result { identical(@saved, newest) } else { identical(self, old self) }

  // Neither tab's work is lost: this one's stays on show, and the other's isn't written over.
  claim if old @is_unsaved() { identical(@shown, old @shown) }
  claim if result { not @is_due() }

  // A tab that has nothing to lose follows, and isn't asked.
  claim if result and not old @is_unsaved() { identical(@shown, newest) and not @is_contested }

  if newest == @saved { return false }
  if @is_unsaved() { @is_contested = @shown != newest } else { @shown = newest }
  @saved = newest
  true
}

// Takes in what the browser holds now. Another tab's choice replaces an unsaved one, as it would
// have if both had been saved.
pub fn Kept.update_dropping_unsaved<T: Copy + Equal>(edit self, take newest: T) {
  claim identical(self, if newest == old @saved { old self } else { Kept(newest) })

  if newest != @saved { self = Kept(newest) }
}

pub fn Kept.keep_own<T>(edit self) {
  claim identical(self, Kept { ..old self, is_contested: false })

  @is_contested = false
}
