// What the page shows: the club, the slider, the switch, and the season that follows from them.
import ./club { Club }
import ./example
import ./saving
import ./season { Percent, plan }

// While the saved club can't be read, the page shows a warning in its place. The example stands in
// so that a form that was already open still has a club, and `saving.set_club` won't save it.
pub live club = saving.club else example.ramblers()

pub live is_example = @club == example.ramblers()
pub live percent = saving.slider.shown
pub live spends_rest = saving.switch.shown
pub live season = plan(@club, @percent, @spends_rest)
pub live left_out = @season.left_out(@club)

// The club with anything that another tab has only just saved. A change has to start from this.
pub fn newest_club() -> Club {
  saving.catch_up()
  @club
}

pub fn slide_to(percent: Percent) { saving.slider.set(percent) }
pub fn set_spends_rest(is_on: Bool) { saving.switch.set(is_on) }
