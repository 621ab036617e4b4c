// The week and the year that she looks at while she's planting, and where each site opens.
import ./pencil
import ./rules/bank { season_weeks }
import ./session

pub type Week = Int where 0 <= it < season_weeks

// She points with the mouse or the keys, and taps or slides with a finger.
type Pick = nothing | pointed(Week) | tapped(Week)

var pick = Pick.nothing

// A finger's week is only picked once it has lifted, since the touch may turn out to be a scroll.
var under_finger: Week? = none

var chosen_year: Size? = none

live bank = session.current.site.bank

pub live week: Week = @under_finger else match @pick {
  :pointed(picked) | :tapped(picked) => picked
  :nothing => 0
}

pub live year: Size = if @chosen_year is some(chosen) and chosen < @bank.year_count() {
  chosen
} else {
  @bank.latest_year()
}

pub fn point_at(pointed: Week) { @pick = :pointed(pointed) }

pub fn stop_pointing() {
  if @pick is :pointed(_) { @pick = :nothing }
}

pub fn touch(touched: Week) {
  if not session.current.is_marked { @under_finger = touched }
}

pub fn lift_finger() {
  @pick = :tapped(@under_finger else return)
  @under_finger = none
}

pub fn cancel_touch() { @under_finger = none }

pub fn choose_year(chosen: Size) { @chosen_year = chosen }

// A site opens on its first plant and the first week of its latest year, and a reset goes back
// there.
pub fn show_opening() {
  pencil.choose(0)
  @pick = :nothing
  @under_finger = none
  @chosen_year = none
}

// This also covers a move to the next site that's made in another tab.
task open_each_site {
  restart on session.current.site

  show_opening()
}

// A run forgets less than that: her year if it's run in this tab, and a finger's week wherever it's
// run. A week that she's pointing at is still there when she replants.
pub fn forget_year() { @chosen_year = none }

task forget_finger_once_run {
  run while session.current.is_marked

  @under_finger = none
  if @pick is :tapped(_) { @pick = :nothing }
}
