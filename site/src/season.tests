import test_tabs { BrowserTab, css, open_tab, wait }
import ./driver { coach_says, draw, open_at, plant, point_at_spot, x_of, y_of }
import ./rules/samples {
  band, flood_site, mixed_plan, right_plan, three_year_plan, three_year_site,
}

with test_tabs

test "the season can't be run until every plant has a band" {
  tab = open_at(flood_site())
  for _ in 0..2 {
    expect tab.is_disabled("Run the season")
    draw(tab, 20, 25)
    tab.click("Next plant")
  }

  draw(tab, 37, 39)
  expect not tab.is_disabled("Run the season")
}

test "the water moves, and each name fades in the week that its plants die" {
  tab = open_at(flood_site())
  plant(tab, mixed_plan)
  expect tab.count(css(".lost, .living, .fate")) == 0
  tab.click("Run the season")
  tab.type("Week", "6")
  expect tab.attribute(css(".water"), "y") == "187" and tab.count(css(".faded")) == 0
  tab.type("Week", "7")
  expect tab.texts(css(".date, .faded")) == ["Snipebell", "Week 7, April"]
  expect tab.attribute(css(".planting.slot-2 .name"), "opacity") == "0.8"
  expect tab.attribute(css(".planting.slot-2 .name"), "style") == "--gray: 100%;"
  expect tab.attribute(css(".planting.slot-0 .name"), "opacity") == "1"
  tab.type("Week", "26")
  expect tab.attribute(css(".water"), "y") == "307"
  expect tab.texts(css(".faded")) == ["Pewter Rush", "Snipebell"] and tab.count(css(".lost")) == 5
  expect tab.count(css(".living, .fate")) == 0

  tab.click("Play")
  wait(2s)
  expect tab.texts(css(".fate"))
    == ["4 of 6 lived, 2 dried out", "All 6 lived", "0 of 3 lived, 3 drowned"]
  expect tab.attribute(css(".lane.slot-2 .living"), "x") == "480"
  expect tab.attribute(css(".lane.slot-2 .living"), "width") == "48"
}

test "just the plants that have died are faded, whichever way she scrubs" {
  tab = open_at(flood_site())
  plant(tab, mixed_plan)
  tab.click("Run the season")

  // Each is a slot, a spot and the week in which that plant dies.
  deaths = [(2, 29, 7), (2, 30, 7), (2, 31, 7), (0, 26, 26), (0, 27, 26)]
  for week in [25, 30, 26, 7, 6] {
    tab.type("Week", "{week}")
    dead = deaths.filter(death => death.2 <= week)
    expect tab.count(css(".lost")) == dead.size
    for (slot, spot, _) in dead {
      place = "translate({x_of(spot)} "
      expect tab.count(css(".planting.slot-{slot} .lost[transform^='{place}']")) == 1
    }
  }
}

test "Pause holds the week, and Play goes on from it" {
  tab = open_at(flood_site())
  plant(tab, right_plan)
  tab.click("Run the season")
  wait(1s)
  tab.click("Pause")
  paused_at = tab.value("Week")
  wait(20s)
  expect tab.value("Week") == paused_at and paused_at != "1"
  tab.click("Play")
  wait(8s)
  expect tab.texts(css(".date")) == ["Week 30, September"]
}

test "a reload partway through doesn't take back a miss, and the bands stay fixed" {
  tab = open_at(flood_site())
  plant(tab, mixed_plan)
  tab.click("Run the season")
  wait(3s)
  tab.reload()
  draw(tab, 10, 15)
  expect tab.texts(css(".fate"))[0] == "4 of 6 lived, 2 dried out"
}

test "a double click neither skips the season nor the debrief" {
  tab = open_at(flood_site())
  is_still = each(false, true)
  tab.set_reduced_motion(is_still)
  plant(tab, right_plan)
  tab.double_click("Run the season")
  expect coach_says(tab)[0] == if is_still { "Every name held" } else { "Watch the names" }
}

test "a second tab that moves on stops the first tab's playback" {
  tab = open_at(flood_site())
  plant(tab, right_plan)
  other = open_tab("/")
  tab.click("Run the season")
  other.click("Next site")
  wait(10s)
  expect tab.has_text(css(".sheet h2"), "Site 2") and tab.is_disabled("Run the season")
  expect tab.count(css(".plant-card.slot-0.chosen")) == 1
}

test "a stroke that's still held when the season is run isn't shown as the band that was marked" {
  tab = open_at(flood_site())
  plant(tab, right_plan)
  point_at_spot(tab, 0)
  tab.pointer_down()
  point_at_spot(tab, 9)
  tab.press_in("Run the season", "enter")
  wait(10s)
  expect coach_says(tab)[0] == "Every name held"
  expect tab.texts(css(".fate")) == ["All 4 lived", "All 6 lived", "All 3 lived"]
  expect tab.count(css(".lost, .faded")) == 0
}

// The sedge's band is right for year 3 alone.
fn start_three_years_playing() -> BrowserTab {
  tab = open_at(three_year_site(), focus: :latest)
  plant(tab, three_year_plan(sedge: band(20, 40)))
  tab.click("Year 2")
  tab.click("Run the seasons")
  tab
}

fn moment_shown(tab: BrowserTab) -> List<Text> {
  tab.texts(css("[aria-selected=true], .reading, .date"))
}

test "three years play in order within 15 seconds, and the record and the date follow" {
  set_time_limit(120s)
  tab = start_three_years_playing()
  for year in 1..=3 {
    expect moment_shown(tab)[0] == "Year {year}"
      and moment_shown(tab)[2].starts_with("Year {year}, ")
    expect coach_says(tab)[0] == "Watch the names"
    wait(4.5s)
  }

  expect moment_shown(tab)
    == ["Year 3", "Year 3, week 30: river 60 cm", "Year 3, week 30, September"]
  expect tab.is_visible("Next site")
}

test "she can scrub through all 90 weeks, and dead plants stay dead" {
  set_time_limit(120s)
  tab = start_three_years_playing()
  for (year, week, level, month, dead) in [
    (1, 24, 80, "August", 0),
    (1, 25, 80, "August", 7),
    (2, 2, 45, "March", 7),
    (2, 3, 45, "March", 12),
    (3, 1, 100, "March", 12),
    (3, 30, 60, "September", 12),
    (1, 1, 60, "March", 0),
  ] {
    tab.type("Week", "{(year - 1) * 30 + week}")
    date = "Year {year}, week {week}"
    expect moment_shown(tab) == ["Year {year}", "{date}: river {level} cm", "{date}, {month}"]
    expect tab.attribute(css(".water"), "y") == "{y_of(level)}"
    expect tab.count(css(".lost")) == dead and tab.count(css(".slot-1 .lost")) == dead
  }
}

test "the end of year 1 isn't the ending, and the keys and the years' tabs scrub too" {
  tab = start_three_years_playing()
  tab.type("Week", "30")
  expect coach_says(tab)[0] == "Watch the names" and tab.count(css(".fate")) == 0
  tab.press_in(css(".chart"), "right")
  expect tab.texts(css(".date")) == ["Year 2, week 1, March"]
  tab.click("Year 3")
  expect tab.value("Week") == "61" and tab.count(css(".lost")) == 12
  tab.press_in(css(".chart"), "end")
  tab.click("Year 1")
  expect tab.value("Week") == "30" and tab.count(css(".lost")) == 7
  tab.click("Replant for practice")
  expect moment_shown(tab)[0] == "Year 1"
  expect tab.is_visible("You’ve seen these seasons, so this is just practice.")
}

test "a reload or reduced motion goes to the end of year 3" {
  tab = open_at(three_year_site(), focus: :latest)
  reloads = each(false, true)
  tab.set_reduced_motion(not reloads)
  plant(tab, three_year_plan())
  tab.click("Run the seasons")
  if reloads { tab.reload() }
  expect tab.texts(css(".date")) == ["Year 3, week 30, September"]
  expect coach_says(tab)[0] == "Every name held"
}
