// Plays the seasons back, and gives the week on show, which is the preview's until they're run. The
// marking is saved before the first week shows, so stopping or reloading can't take back a miss.
import ./late_skip
import ./pencil
import ./preview { Week }
import ./rules/bank { season_weeks }
import ./rules/drill { Drill }
import ./session

// A position counts weeks on through the years. This one is at the end of any site's run.
const farthest_position = 3 * season_weeks - 1

pub type Position = Int where 0 <= it <= farthest_position

var playhead: Position = farthest_position

// The drill as it was before this run, for as long as the ending hasn't been seen.
var before_run: Drill? = none

live bank = session.current.site.bank

// Three years have to play within 15 seconds.
pub live week_time = if @bank.has_three_years() { 140ms } else { 280ms }

// A run goes through every year, and a preview keeps to the one on show.
pub live last_position =
  (if session.current.is_marked { @bank.year_count() } else { 1 }) * season_weeks - 1

pub live position: Position = if session.current.is_marked {
  min(@playhead, @last_position)
} else {
  preview.week
}

// The week and the year that the drawings show.
pub live week: Week = @position % season_weeks

pub live year: Size = if session.current.is_marked {
  @position / season_weeks
} else {
  preview.year
}

pub live is_playing = play.running
pub live is_revealed = session.current.is_marked and @before_run is none

// Her skills are drawn from this, so that they don't give the ending away.
pub live standing = @before_run else session.current

pub fn run() {
  if session.current.is_marked { return }
  before = session.current
  session.run_season()
  if session.is_paused { return }
  @before_run = before
  preview.forget_year()
  if Window.matches_media("(prefers-reduced-motion: reduce)") { return skip_to_end() }
  @playhead = 0
  play()
}

pub action play() {
  restart if running

  if @position == @last_position { @playhead = 0 }

  // The time that a week takes to draw comes out of its wait, so a slow device keeps pace.
  var due = Clock.monotonic()
  while @playhead < @last_position {
    now = Clock.monotonic()
    due = max(due + @week_time, now)
    await sleep(due - now)
    @playhead += 1
  }

  if not @is_revealed { late_skip.wait_it_out() }
  show_ending()
}

pub fn pause() { play.stop() }

pub fn seek(to: Position) {
  pause()
  @playhead = to
  if to >= @last_position { show_ending() }
}

pub fn skip_to_end() { seek(farthest_position) }

// The first plant that missed is chosen, so that the record shows what went wrong for it.
fn show_ending() {
  if @before_run is none { return }
  @before_run = none
  drill = session.current
  plan = drill.plan() else return
  if drill.site.first_miss(plan) is some(slot) { pencil.choose(slot) }
}

pub fn turn_to(to: Position) {
  if session.current.is_marked { seek(to) } else { preview.point_at(to) }
}

// After a run it goes to the same week of that year, so the plants always agree with the record.
pub fn choose_year(chosen: Size) {
  preview.choose_year(chosen)
  if session.current.is_marked { seek(chosen * season_weeks + @week) }
}

// Replanting, resetting or moving on ends the playback, whichever tab does it.
task stop_once_unmarked {
  run while not session.current.is_marked

  skip_to_end()
}
