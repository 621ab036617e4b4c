// Steps that the page tests share.
import json
import test_tabs { BrowserTab, css, open_blank_tab, open_tab }
import ./rules/bank { Band }
import ./rules/drill { Drill, drill_at }
import ./rules/habit { Habit }
import ./rules/progress { Progress }
import ./rules/site { Site }

// Opens a new drill whose first site is this one, which counts as built for `focus`. She has a
// credit for each habit in `credits`.
pub fn open_at(site: Site, focus: Habit = :average, credits: [Habit] = []) -> BrowserTab {
  var progress = Progress()
  for habit in credits { progress.record(habit, :unaided) }
  tab = open_tab("/")
  tab.store(:local, "waterline", json.encode(drill_at(site, focus, progress)))
  tab.reload()
  tab
}

// The same on a touch screen, with a window that's short enough to scroll.
pub fn open_by_touch(site: Site, width: Int = 390, focus: Habit = :average) -> BrowserTab {
  tab = open_blank_tab()
  tab.add_touch_screen()
  tab.resize(width, 800)
  tab.store(:local, "waterline", json.encode(drill_at(site, focus, Progress())))
  tab.visit("/")
  tab
}

// This falls as the page scrolls down.
pub fn page_top(tab: BrowserTab) -> F64 { tab.bounding_box(css("body")).y }

// One finger goes straight from one point of a drawing to another, and lifts.
pub fn slide(tab: BrowserTab, drawing: Str, from: (F64, F64), to: (F64, F64)) {
  tab.finger_down(css(drawing), from.0, from.1)
  tab.finger_move(css(drawing), to.0, to.1)
  tab.finger_up()
}

// These three are measured by hand, so that a slip in views/scale.stet can't move the tests too.
pub fn y_of(cm: Int) -> F64 { 352.0 - 1.5 * F64(cm) }
pub fn x_of(spot: Int) -> F64 { 42.0 + 12.0 * F64(spot) }

// The middle of a week on the record, counting from 1.
pub fn on_week(week: Int) -> (F64, F64) { (29.5 + 13.0 * F64(week), 200.0) }

pub fn point_at_week(tab: BrowserTab, week: Int) {
  (x, y) = on_week(week)
  tab.point_at(css(".chart"), x, y)
}

pub fn tap_week(tab: BrowserTab, week: Int) {
  (x, y) = on_week(week)
  tab.finger_down(css(".chart"), x, y)
  tab.finger_up()
}

pub fn point_at_spot(tab: BrowserTab, spot: Int) {
  tab.point_at(css("#section"), x_of(spot), 200.0)
}

pub fn draw(tab: BrowserTab, from: Int, to: Int) {
  point_at_spot(tab, from)
  tab.pointer_down()
  point_at_spot(tab, to)
  tab.pointer_up()
}

pub fn saved_drill(tab: BrowserTab) -> Drill {
  json.try_decode<Drill>(tab.stored(:local, "waterline") else "") else panic("no drill is saved")
}

// Draws a band in each plant's lane, at a site that has none yet.
pub fn plant(tab: BrowserTab, plan: [Band]) {
  for slot, band in plan {
    lane = 366.0 + 20.0 * F64(slot)
    tab.point_at(css("#section"), x_of(band.first), lane)
    tab.pointer_down()
    tab.point_at(css("#section"), x_of(band.last), lane)
    tab.pointer_up()
  }
}

pub fn run_to_end(tab: BrowserTab) {
  tab.click(if tab.is_visible("Year 1") { "Run the seasons" } else { "Run the season" })
  tab.click("Skip to the end")
}

pub fn coach_says(tab: BrowserTab) -> List<Text> { tab.texts(css(".coach h3, .coach p")) }

// What each card says of its band.
pub fn placements(tab: BrowserTab) -> List<Text> { tab.texts(css(".placement")) }

pub const no_bands: List<Text> = ["No band yet", "No band yet", "No band yet"]

pub fn site_shown(tab: BrowserTab) -> List<Text> { tab.texts(css(".figures p, .plant-card h3")) }

pub fn work_shown(tab: BrowserTab) -> List<Text> {
  site_shown(tab) + tab.texts(css(".placement, .coach .words, .records"))
}

// What she can do at any site, whatever its plants. A step that isn't on offer does nothing.
pub type Step = look | plant_one | take_hint | run | replant | reset | move_on | start_over

pub fn take_step(tab: BrowserTab, step: Step) {
  match step {
    :look => tab.click(css(".plant-card.slot-1 button"))
    :plant_one => press_if_offered(tab, "Wider")
    :take_hint => press_if_offered(tab, "Take a hint")
    :run => {
      for slot in 0..3 {
        tab.click(css(".plant-card.slot-{slot} button"))
        press_if_offered(tab, "Wider")
      }

      for label in ["Run the season", "Skip to the end"] { press_if_offered(tab, label) }
    }
    :replant => press_if_offered(tab, "Replant for practice")
    :reset => press_if_offered(tab, "Reset site")
    :move_on => press_if_offered(tab, "Next site")
    :start_over => for label in ["Start over", "Erase"] { tab.click(label) }
  }
}

// Runs the season and moves on, and returns the site that she left.
pub fn finish_site(tab: BrowserTab) -> List<Text> {
  site = site_shown(tab)
  for step in [Step.run, :move_on] { take_step(tab, step) }
  site
}

fn press_if_offered(tab: BrowserTab, label: Str) {
  if tab.is_visible(css("button", text: label)) { tab.click(label) }
}

pub fn coach_buttons(tab: BrowserTab) -> List<Text> { tab.texts(css(".coach button")) }
