// Plays the season back. The marking is saved before the first week shows, so stopping or reloading
// partway can't take back a miss.
import ./pencil
import ./rules/bank { season_weeks }
import ./rules/drill { Drill }
import ./session

pub const last_week = season_weeks - 1
const week_time = 280ms

pub type Week = Int where 0 <= it <= last_week

var playhead: Week = last_week
var pointed_at: Week? = none
var chosen_year: Size? = none

// The drill as it was before this run, for as long as the ending hasn't been seen.
var before_run: Drill? = none

live bank = session.current.site.bank

// The year on show, which is the latest until she chooses another that this site has.
pub live year = if @chosen_year is some(chosen) and chosen < @bank.year_count() { chosen } else { @bank.latest_year() }

// The week that the drawings show. While she's planting, the pointer or the keys can preview one.
pub live week = if session.current.is_marked { @playhead } else { @pointed_at else 0 }
pub live is_playing = play.running
pub live is_revealed = session.current.is_marked and @before_run is none

// Her skills are drawn from this, so that they don't give the ending away.
pub live standing = @before_run else session.current

pub fn run() {
  if session.current.is_marked { return }
  before = session.current
  session.run_season()
  if session.is_paused { return }
  @before_run = before
  if Window.matches_media("(prefers-reduced-motion: reduce)") { return seek(last_week) }
  @playhead = 0
  play()
}

pub action play() {
  restart if running

  if @playhead == last_week { @playhead = 0 }
  while @playhead < last_week {
    await sleep(week_time)
    @playhead += 1
  }

  show_ending()
}

pub fn pause() { play.stop() }

pub fn seek(to: Week) {
  pause()
  @playhead = to
  if to == last_week { show_ending() }
}

// The first plant that missed is chosen, so that the record shows what went wrong for it.
fn show_ending() {
  if @before_run is none { return }
  @before_run = none
  drill = session.current
  plan = drill.plan() else return
  if drill.site.first_miss(plan) is some(slot) { pencil.choose(slot) }
}

pub fn point_at(pointed: Week?) { @pointed_at = pointed }

pub fn turn_to(to: Week) {
  if session.current.is_marked { seek(to) } else { point_at(to) }
}

pub fn choose_year(chosen: Size) { @chosen_year = chosen }

task open_each_site_on_its_latest_year {
  restart on session.current.site

  @chosen_year = none
}

// Replanting or moving on ends the playback, whichever tab does it.
task stop_once_unmarked {
  run while not session.current.is_marked

  seek(last_week)
}
