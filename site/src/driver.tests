// Steps that the page tests share.
import json
import test_tabs { BrowserTab, css, open_tab }
import ./rules/bank { Band }
import ./rules/drill { Drill, drill_at }
import ./rules/habit { Habit }
import ./rules/progress { Progress }
import ./rules/site { Site }

// Opens a new drill whose first site is this one, which counts as built for `focus`. She has a
// credit for each habit in `credits`.
pub fn open_at(site: Site, focus: Habit = :average, credits: [Habit] = []) -> BrowserTab {
  var progress = Progress()
  for habit in credits { progress.record(habit, :unaided) }
  tab = open_tab("/")
  tab.store(:local, "waterline", json.encode(drill_at(site, focus, progress)))
  tab.reload()
  tab
}

pub fn x_of(spot: Int) -> F64 { 42.0 + 12.0 * F64(spot) }

pub fn point_at_spot(tab: BrowserTab, spot: Int) {
  tab.point_at(css("#section"), x_of(spot), 200.0)
}

pub fn draw(tab: BrowserTab, from: Int, to: Int) {
  point_at_spot(tab, from)
  tab.pointer_down()
  point_at_spot(tab, to)
  tab.pointer_up()
}

pub fn saved_drill(tab: BrowserTab) -> Drill {
  json.try_decode<Drill>(tab.stored(:local, "waterline") else "") else panic("no drill is saved")
}

// Draws a band in each plant's lane, at a site that has none yet.
pub fn plant(tab: BrowserTab, plan: [Band]) {
  for slot, band in plan {
    lane = 366.0 + 20.0 * F64(slot)
    tab.point_at(css("#section"), x_of(band.first), lane)
    tab.pointer_down()
    tab.point_at(css("#section"), x_of(band.last), lane)
    tab.pointer_up()
  }
}

pub fn run_to_end(tab: BrowserTab) {
  tab.click(if tab.is_visible("Year 1") { "Run the seasons" } else { "Run the season" })
  tab.click("Skip to the end")
}

pub fn coach_says(tab: BrowserTab) -> List<Text> { tab.texts(css(".coach h3, .coach p")) }
