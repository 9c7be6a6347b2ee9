// The page's state: the club, the slider, and the season that follows from them.
import storage
import ./example
import ./season { Percent, plan }
import ./sweep
import ./words

live saved_club = storage.slot("club", example.ramblers())
live saved_percent = storage.slot("percent", Percent(0))

pub live club = @saved_club.value
pub live percent = @saved_percent.value
pub live season = plan(@club, @percent)
pub live left_out = @season.left_out(@club)
pub live stops = sweep.stops(@club)

pub fn slide_to(percent: Percent) { @saved_percent.set(percent) }

pub fn money(cents: Int) -> Text { words.money(cents, @club.currency) }
