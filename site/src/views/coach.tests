import test_tabs { BrowserTab, css, open_tab, wait }
import ../driver {
  coach_buttons, coach_says, draw, no_bands, open_at, placements, plant, point_at_spot, run_to_end,
  saved_drill,
}
import ../rules/samples { band, flood_site, three_year_plan, three_year_site }

with test_tabs

test "a reset takes off the bands, and goes back to the first plant and year 3, for good" {
  tab = open_at(three_year_site(), focus: :latest)
  on_arrival = tab.screen()
  plant(tab, three_year_plan())
  for label in ["Snipebell", "Year 1"] { tab.click(label) }
  tab.press_in(css(".chart"), "end")
  tab.press_in("Reset site", "enter")
  expect placements(tab) == no_bands and tab.is_disabled("Run the seasons")
  expect tab.texts(css(".chosen h3")) == ["Pewter Rush"]
  expect tab.texts(css("[aria-selected=true]")) == ["Year 3"]
  expect tab.is_focused(css("#section")) and tab.screen() == on_arrival
  tab.reload()
  expect placements(tab) == no_bands
}

test "a reset before the run costs nothing, and isn't offered while the seasons play" {
  tab = open_at(three_year_site(), focus: :latest)
  tab.click("Ferry Sedge")
  draw(tab, 20, 40)
  expect coach_buttons(tab) == ["Reset site", "Take a hint", "Next plant"]
  tab.click("Reset site")
  plant(tab, three_year_plan())
  tab.click("Run the seasons")
  wait(1s)
  expect coach_buttons(tab) == ["Skip to the end"]
  tab.click("Pause")
  expect coach_buttons(tab) == ["Skip to the end"]
  tab.click("Skip to the end")
  expect coach_buttons(tab) == ["Reset site", "Replant for practice", "Next site"]
  expect coach_says(tab)[0] == "Every name held" and tab.texts(css(".credits"))[5] == "1 of 2"
  expect tab.texts(css(".notebook tbody td:last-child")) == ["Held, unaided"]
}

test "resetting twice keeps the site, her skills and her notebook" {
  set_time_limit(120s)
  tab = open_tab("/")
  for _ in 0..2 {
    plant(tab, saved_drill(tab).site.answer)
    run_to_end(tab)
    tab.press_in(css(".chart"), "home")
    tab.click("Next site")
  }

  (on_arrival, drill) = (tab.screen(), saved_drill(tab))
  draw(tab, 20, 30)
  for _ in 0..2 { tab.click("Reset site") }
  expect tab.screen() == on_arrival and saved_drill(tab) == drill
  expect tab.has_text(css(".sheet h2"), "Site 3") and placements(tab) == no_bands
  expect tab.count(css(".notebook tbody tr")) == 2
  expect tab.texts(css(".credits"))[..2] == ["1 of 2", "1 of 2"]
}

test "a week that she previewed at the last site doesn't make a reset differ from her arrival" {
  tab = open_at(flood_site())
  tab.press_in(css(".chart"), "end")
  plant(tab, flood_site().answer)
  run_to_end(tab)
  tab.click("Next site")
  on_arrival = tab.texts(css(".reading"))
  tab.click("Reset site")
  expect tab.texts(css(".reading")) == on_arrival
}

test "a reset takes away the verdict, but the site is practice from then on" {
  set_time_limit(120s)
  tab = open_at(three_year_site(), focus: :latest)
  (sheet, briefing) = (tab.texts(css(".sheet, .plant-card")), coach_says(tab))
  plant(tab, three_year_plan(sedge: each(band(20, 40), band(27, 35))))
  run_to_end(tab)
  tab.click("Year 1")
  records = tab.texts(css(".records"))
  tab.click("Reset site")
  expect tab.texts(css(".sheet, .plant-card")) == sheet
  expect tab.count(css(".fate, .living, .tally, .spotlight, .picked-out")) == 0
  expect coach_says(tab) == briefing[..4] + ["You’ve seen these seasons, so this is just practice."]
  expect coach_buttons(tab) == ["Reset site", "Take a hint", "Next site", "Run the seasons"]

  plant(tab, three_year_plan())
  run_to_end(tab)
  expect tab.is_visible("That was practice, so your skills haven’t changed.")
  expect tab.texts(css(".records")) == records
}

test "a reset drops a stroke that's still held" {
  tab = open_at(flood_site())
  point_at_spot(tab, 20)
  tab.pointer_down()
  point_at_spot(tab, 30)
  tab.press_in("Reset site", "enter")
  tab.pointer_up()
  expect placements(tab) == no_bands
}

fn with_two_bands() -> BrowserTab {
  tab = open_tab("/")
  for label in ["Wider", "Next plant", "Wider"] { tab.click(label) }
  expect placements(tab).count(text => text == "No band yet") == 1
  tab
}

test "a reset clears the bands in her other tabs" {
  (tab, other) = (with_two_bands(), open_tab("/"))
  expect placements(other) == placements(tab)
  tab.click("Reset site")
  expect placements(tab) == no_bands and placements(other) == no_bands
}

test "a reset leaves her other tab its own plant, year and week" {
  tab = open_at(three_year_site(), focus: :latest)
  plant(tab, three_year_plan())
  for label in ["Snipebell", "Year 1"] { tab.click(label) }
  tab.press_in(css(".chart"), "end")
  other = open_tab("/")
  other.click("Reset site")
  expect placements(tab) == no_bands and placements(other) == no_bands
  expect tab.texts(css(".reading, .chosen h3")) == ["Year 1, week 30: river 60 cm", "Snipebell"]
  expect other.texts(css(".reading, .chosen h3")) == ["Year 3, week 1: river 100 cm", "Pewter Rush"]
}

test "a reset in another tab ends this one's playback, and the run still counts" {
  tab = open_at(flood_site())
  plant(tab, flood_site().answer)
  other = open_tab("/")
  tab.click("Run the season")
  other.click("Reset site")
  expect placements(tab) == no_bands and coach_says(tab)[0] == "Where will each plant live?"
  expect tab.texts(css(".credits"))[0] == "1 of 2"
}

test "a reset works while saving fails, and pauses nothing" {
  tab = with_two_bands()
  tab.set_storage_full(true)
  tab.click("Reset site")
  expect placements(tab) == no_bands and not tab.has_text(css(".coach"), "paused")
  tab.click("Take a hint")
  expect tab.has_text(css(".coach"), "paused")
}

test "a double click that takes the last hint doesn't reset the site" {
  tab = with_two_bands()
  for label in ["Take a hint", "More help"] { tab.click(label) }
  before = placements(tab)
  tab.resize(each(1280, 390), 800)
  _ = tab.bounding_box("Reset site")
  tab.double_click("More help")
  expect coach_buttons(tab) == ["Reset site", "Next plant"] and placements(tab) == before
}

test "the coach's buttons fit a phone at every stage" {
  set_time_limit(120s)
  tab = open_at(three_year_site(), focus: :latest)
  plant(tab, three_year_plan())
  tab.resize(390, 800)
  for label in ["Year 1", "Run the seasons", "Skip to the end", "Reset site"] {
    tab.click(label)
    coach = tab.bounding_box(css(".coach"))
    boxes = tab.bounding_boxes(css(".coach button"))
    expect coach.x >= 0.0 and coach.x + coach.width <= 390.0
    for box in boxes {
      expect coach.x < box.x and box.x + box.width < coach.x + coach.width
      expect boxes.count(other => other.overlaps(box)) == 1
    }
  }
}
