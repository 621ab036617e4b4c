import test_tabs { BrowserTab, css }
import ../driver { open_at, open_by_touch, page_top, saved_drill, slide, x_of, y_of }
import ../rules/samples { band, flood_site, hollow_site }

with test_tabs

fn least_height(tab: BrowserTab, selector: Str) -> F64 {
  tab.bounding_boxes(css(selector)).map(box => box.height).min() else panic("nothing matches")
}

test "on a phone, the labels are as large as the record's, and the lanes are 24 px tall" {
  tab = open_at(hollow_site())
  tab.click("Wider")
  tab.resize(each(390, 320), 800)
  expect least_height(tab, ".section text:not(.eyebrow)")
    >= least_height(tab, ".chart .legend text")
  expect least_height(tab, ".section .eyebrow") >= least_height(tab, ".chart .eyebrow")
  expect least_height(tab, ".track") >= 24.0

  drawing = tab.bounding_box(css(".section"))
  expect tab.bounding_boxes(css(".section text")).all(box => box.x >= drawing.x)
}

test "on a phone, a thumb anywhere in a lane plants that lane's species at the spot under it" {
  tab = open_at(flood_site())
  tab.resize(390, 800)

  // The lanes are 66 units each from 356.
  for (first, last, y) in [(20, 25, 358.0), (30, 39, 486.0), (54, 59, 552.0)] {
    tab.finger_down(css("#section"), x_of(first), y)
    tab.finger_move(css("#section"), x_of(last), y)
    tab.finger_up()
  }

  expect saved_drill(tab).bands == [some(band(20, 25)), some(band(30, 39)), some(band(54, 59))]
}

test "a finger that goes steeply up from the ground's line draws, and one from the sky scrolls" {
  tab = open_by_touch(flood_site())
  top = page_top(tab)
  slide(tab, "#section", (x_of(20), y_of(60)), (x_of(25), y_of(112)))
  expect tab.texts(css(".placement"))[0] == "10–13 m, ground at 60–75 cm" and page_top(tab) == top

  slide(tab, "#section", (156.0, y_of(150)), (156.0, y_of(250)))
  expect tab.texts(css(".placement"))[0] == "10–13 m, ground at 60–75 cm" and page_top(tab) < top
}
