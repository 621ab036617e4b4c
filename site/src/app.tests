import json
import test_tabs { BrowserTab, css, open_blank_tab, open_tab, role, wait }
import ./driver { coach_says, open_at, placements, plant, run_to_end, saved_drill }
import ./rules/bank { Band }
import ./rules/drill { Drill }
import ./rules/habit { Habit }
import ./rules/samples {
  average_plan, band, flood_site, hollow_site, three_year_plan, three_year_site, with_sedge_to_fill,
}

with test_tabs

test "a first visit has a site, with three plants that are labeled as practice species" {
  tab = open_tab("/")
  expect tab.has_text(css(".sheet h2"), "Site 1")
  expect tab.texts(css(".plant-card .eyebrow")) == ["Practice species"; 3]
}

// The widest of the boxes that are drawn in a lane, whose first rectangle is its track.
fn widest_box(tab: BrowserTab, slot: Int) -> Band {
  boxes = List.filled_by(tab.count(css(".lane.slot-{slot} .living")), place => {
    box = css(".lane.slot-{slot} .living:nth-of-type({place + 2})")
    (some(x), some(width)) = (
      tab.attribute(box, "x")?.to_int(),
      tab.attribute(box, "width")?.to_int(),
    ) else panic("a box has a place and a width")
    band((x - 36) / 12, (x + width - 36) / 12 - 1)
  })

  boxes.max_by(box => box.width()) else panic("every plant can live somewhere")
}

test "the steps in README.md hold a first site, whichever it is" {
  set_time_limit(120s)
  tab = open_tab("/")
  tab.store(:local, "waterline", json.encode(Drill(each(1..=5))))
  tab.click("Take a hint")
  expect coach_says(tab)[0] == "Hint: Look past the average"
  for _ in 0..2 { tab.click("More help") }
  plant(tab, [0, 1, 2].map(slot => widest_box(tab, slot)))
  run_to_end(tab)
  expect coach_says(tab)[0] == "Every name held"
  expect coach_says(tab).last() == "With a hint, it doesn’t count yet. The next site has none."
  tab.click("Next site")
  expect tab.has_text(css(".sheet h2"), "Site 2") and tab.count(css(".living")) == 0
}

test "a card gives the tolerances that its plant is marked by" {
  tab = open_at(flood_site())
  expect tab.texts(css(".plant-card h3")) == ["Pewter Rush", "Ferry Sedge", "Snipebell"]
  expect tab.texts(css(".plant-card.slot-2 dd"))
    == ["4 weeks in a row", "10 weeks in a row", "60 cm down", "1.5 m or wider"]
}

test "a card that asks for all of its widest ground gives no length, and the briefing explains it" {
  tab = open_at(with_sedge_to_fill(flood_site()))
  tab.click("Ferry Sedge")
  for label in ["Narrower", "Narrower", "Take a hint", "More help"] {
    tab.click(label)
    expect tab.texts(css(".plant-card.slot-1 dd"))[3] == "all of its widest ground"
    expect placements(tab)[1] == "14.5–15.5 m, ground at 87–90 cm"
    expect coach_says(tab)[2]
      == "Ferry Sedge needs all of its widest ground: the widest unbroken stretch where it can live, with at most 0.5 m left bare at each end."
    expect tab.count(css(".living, .fate")) == 0
  }
}

// A height of h cm is at y = 352 - 1.5 h. From x = 36, a week is 13 wide and a spot is 12.
test "the record and the bank are drawn on one gauge" {
  tab = open_at(hollow_site())
  river = tab.attribute(css(".river.record"), "d") else ""
  pond = tab.attribute(css(".pond.record"), "d") else ""
  surface = tab.attribute(css(".surface"), "d") else ""
  expect river.starts_with("M36 262 V262 H49 V262 H62 V187 H75")
  expect river.contains("V262 H231 V142 H244 V262 H257")
  expect pond.contains("V209.5 H231 V142 H244 V217 H257")
  expect surface.contains("L282 262 ") and surface.contains("L438 203.5 L450 247 ")
  expect tab.attribute(css(".average.record"), "d") == "M36 247 H426"
  expect tab.texts(css(".legend text")) == ["River", "River’s average, 70 cm", "Hollow"]
}

test "an unaided success is credited, but not until the season has played out" {
  tab = open_at(flood_site())
  plant(tab, flood_site().answer)
  tab.click("Run the season")
  expect tab.texts(css(".credits")) == ["0 of 2"; 6]
  tab.click("Skip to the end")
  expect tab.texts(css(".credits")) == ["1 of 2", "0 of 2", "0 of 2", "0 of 2", "0 of 2", "0 of 2"]
  expect tab.attribute(css(".standing .growth:first-child .grown"), "style") == "height: 50%;"
  expect tab.texts(css(".notebook tbody tr > *"))
    == ["1", "Sample Bank", "Look past the average", "Held, unaided"]
}

test "looking at each year is no hint, so a plan that lasts all three earns the sixth skill a credit" {
  tab = open_at(three_year_site(), focus: :latest)
  plant(tab, three_year_plan())
  for year in 1..=3 { tab.click("Year {year}") }
  run_to_end(tab)
  expect coach_says(tab)[0] == "Every name held"
  expect tab.texts(css(".skills li:last-child :is(.skill-name, .credits)"))
    == ["Plan for wet and dry years", "1 of 2"]
}

test "twelve sites read rightly finish the drill, which then goes on as review" {
  set_time_limit(240s)
  tab = open_at(flood_site())
  for number in 1..=12 {
    expect tab.count(role(:tab)) == if number % 6 == 0 { 3 } else { 0 }
    expect not tab.is_visible("You’re ready for planting season")
    plant(tab, saved_drill(tab).site.answer)
    run_to_end(tab)
    expect tab.texts(css(".standing")) == ["{max(number - 6, 0)} of 6 skills learned"]
    tab.click("Next site")
  }

  expect tab.is_visible("You’re ready for planting season")
  expect tab.texts(css(".credits")) == ["Learned"; 6]
}

test "a miss takes away a learned skill and her readiness, but not until the season has played out" {
  tab = open_at(flood_site(), credits: Habit.all.flat_map(habit => [habit, habit]))
  plant(tab, average_plan)
  tab.click("Run the season")
  wait(3s)
  expect tab.is_visible("You’re ready for planting season")
  expect tab.texts(css(".standing")) == ["6 of 6 skills learned"]
  tab.click("Skip to the end")
  expect not tab.is_visible("You’re ready for planting season")
  expect tab.texts(css(".standing")) == ["5 of 6 skills learned"]
  expect tab.texts(css(".skills li:first-child :is(.skill-name, small, .credits)"))
    == ["Look past the average", "1 miss", "0 of 2"]
}

test "starting over asks first, and works in the middle of a season" {
  tab = open_at(flood_site())
  plant(tab, flood_site().answer)
  tab.click("Run the season")
  tab.click("Start over")
  tab.click("Cancel")
  expect saved_drill(tab).notebook.size == 1
  tab.click("Start over")
  tab.click("Erase")
  expect saved_drill(tab).notebook.is_empty() and tab.is_disabled("Run the season")
}

test "the drill still runs if what's saved is damaged, or nothing could ever be saved" {
  set_time_limit(120s)
  tab = open_blank_tab()
  is_full = each(false, true)
  if is_full { tab.set_storage_full(true) } else { tab.store(:local, "waterline", "damaged") }
  tab.visit("/")
  tab.click("Take a hint")
  expect coach_says(tab)[0] == "Hint: Look past the average"
  expect tab.has_text(css("body"), "Your changes couldn't be saved on this device.") == is_full
  plant(tab, [band(0, 11), band(0, 11), band(0, 11)])
  run_to_end(tab)
  tab.click("Next site")
  expect tab.has_text(css(".sheet h2"), "Site 2")
}

test "nothing that's pressed at random breaks the page" {
  set_time_limit(120s)
  open_tab("/").run_random_steps(80)
}

test "a screen reader is given the drawings' figures" {
  figures = open_at(hollow_site()).texts(css(".figures p"))
  expect figures[0].starts_with("The river. Week 1: 60. Week 2: 60. Week 3: 110.")
  expect figures[1].starts_with("The hollow, at 17–24 m.") and figures[1].ends_with("Week 30: 65.")
  expect figures[2].contains("From 16.5 m: 99. From 17 m: 70.")
}

fn widths_that_overflow(tab: BrowserTab) -> List<Int> {
  [320, 340, 390, 768, 1100].filter(width => {
    tab.resize(width, 800)
    ["html", ".sheet", ".bench", ".records"].any(part => tab.overflows_horizontally(css(part)))
  })
}

test "each stage of a site fits a phone and a tablet" {
  set_time_limit(120s)
  tab = open_at(hollow_site())
  plant(tab, [band(39, 42), band(22, 27), band(37, 44)])
  for label in [
    "Pewter Rush", "Ottertongue", "Take a hint", "Run the season", "Skip to the end",
    "Replant for practice", "Next site",
  ] {
    tab.click(label)
    expect widths_that_overflow(tab) == []
  }
}

test "each stage of a three-year site fits a phone and a tablet" {
  set_time_limit(120s)
  tab = open_at(three_year_site(), focus: :latest)
  plant(tab, three_year_plan(sedge: band(20, 40)))
  for label in ["Take a hint", "Run the seasons", "Skip to the end"] {
    tab.click(label)
    expect widths_that_overflow(tab) == []
  }

  tab.resize(390, 800)
  expect tab.bounding_box("Week").width >= 270.0
}

test "the buttons that adjust a band fit a small phone" {
  tab = open_at(hollow_site())
  tab.click("Ottertongue")
  tab.resize(320, 640)
  expect not tab.overflows_horizontally(css("html"))
}
