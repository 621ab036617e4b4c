import test_tabs { BrowserTab, css }
import ../driver {
  no_bands, open_at, open_by_touch, page_top, placements, run_to_end, saved_drill, slide, x_of,
  y_of,
}
import ../rules/samples { band, flood_site, hollow_site }

with test_tabs

fn least_height(tab: BrowserTab, selector: Str) -> F64 {
  tab.bounding_boxes(css(selector)).map(box => box.height).min() else panic("nothing matches")
}

test "on a phone, the labels are as large as the record's, and the lanes are 24 px tall" {
  tab = open_at(hollow_site())
  tab.click("Wider")
  tab.resize(each(390, 320), 800)
  expect least_height(tab, ".section text:not(.eyebrow)")
    >= least_height(tab, ".chart .legend text")
  expect least_height(tab, ".section .eyebrow") >= least_height(tab, ".chart .eyebrow")
  expect least_height(tab, ".track") >= 24.0

  drawing = tab.bounding_box(css(".section"))
  expect tab.bounding_boxes(css(".section text")).all(box => box.x >= drawing.x)
}

test "on a phone, a thumb anywhere in a lane plants that lane's species at the spot under it" {
  tab = open_at(flood_site())
  tab.resize(390, 800)

  // The lanes are 66 units each from 356.
  for (first, last, y) in [(20, 25, 358.0), (30, 39, 486.0), (54, 59, 552.0)] {
    tab.finger_down(css("#section"), x_of(first), y)
    tab.finger_move(css("#section"), x_of(last), y)
    tab.finger_up()
  }

  expect saved_drill(tab).bands == [some(band(20, 25)), some(band(30, 39)), some(band(54, 59))]
}

test "a finger that goes steeply up from the ground's line draws, and one from the sky scrolls" {
  tab = open_by_touch(flood_site())
  top = page_top(tab)
  slide(tab, "#section", (x_of(20), y_of(60)), (x_of(25), y_of(112)))
  expect placements(tab)[0] == "10–13 m, ground at 60–75 cm" and page_top(tab) == top

  slide(tab, "#section", (156.0, y_of(150)), (156.0, y_of(250)))
  expect placements(tab)[0] == "10–13 m, ground at 60–75 cm" and page_top(tab) < top
}

// Slides 60 px straight up or down, from `offset` pixels off the ground's line at this spot.
fn swipe_near_ground(tab: BrowserTab, spot: Int, offset: (F64, F64), is_upward: Bool) {
  (page, drawing) = (tab.bounding_box(css("body")), tab.bounding_box(css("#section")))
  left = if tab.count(css(".section.phone")) == 1 { -18.0 } else { 0.0 }
  scale = drawing.width / (756.0 - left)
  x = drawing.x - page.x + (x_of(spot) - left) * scale + offset.0
  y = drawing.y - page.y + y_of(saved_drill(tab).site.bank.ground[spot]) * scale + offset.1
  slide(tab, "body", (x, y), (x, y + if is_upward { -60.0 } else { 60.0 }))
}

// The spots are the two ends of the bank, a slope and a hollow's wall, and plants soon cover them.
test "any stroke from within 16 px of the ground's line draws, at any size of drawing" {
  set_time_limit(120s)
  tab = open_by_touch(hollow_site(), width: each(390, 768, 1280))
  top = page_top(tab)
  for turn, offset in [(0.0, -16.0), (16.0, 0.0), (-16.0, 0.0), (0.0, 16.0)] {
    for spot in [20, 34, 59, 0] {
      before = saved_drill(tab).bands
      swipe_near_ground(tab, spot, offset, turn % 2 == 0)
      expect saved_drill(tab).bands != before and page_top(tab) == top
    }
  }
}

test "a swipe scrolls and plants nothing from well clear of the line, or from it after the run" {
  set_time_limit(120s)
  tab = open_by_touch(flood_site())
  for slot in 0..3 {
    for label in [css(".plant-card.slot-{slot} button"), "Wider"] { tab.click(label) }
  }

  bands = saved_drill(tab).bands
  gap = each(-40.0, 40.0, 0.0)
  if gap == 0.0 { run_to_end(tab) }
  tab.focus(css(".chart"))
  top = page_top(tab)
  swipe_near_ground(tab, 40, (0.0, gap), true)
  expect page_top(tab) < top and saved_drill(tab).bands == bands
}

test "a pinch on the ground's line is left to the browser, and plants nothing" {
  tab = open_by_touch(flood_site())
  section = css("#section")
  tab.finger_down(section, x_of(25), y_of(75))
  tab.finger_down(section, x_of(35), y_of(105), finger: 2)
  tab.finger_move(section, x_of(10), y_of(30))
  tab.finger_move(section, x_of(50), y_of(150), finger: 2)
  for finger in [2, 1] { tab.finger_up(finger: finger) }
  expect placements(tab) == no_bands
}
