import test_tabs { BrowserTab, css }
import ./driver {
  on_week, open_at, open_by_touch, page_top, plant, point_at_spot, point_at_week, run_to_end,
  saved_drill, slide, tap_week,
}
import ./rules/samples { flood_site, hollow_site, mixed_plan, right_plan, three_year_site }

with test_tabs

test "pointing at a late week before the run gives no deaths away" {
  tab = open_at(flood_site())
  plant(tab, mixed_plan)
  point_at_week(tab, 30)
  expect tab.texts(css(".reading")) == ["Week 30: river 60 cm"]
  expect tab.count(css(".plant")) == 15 and tab.count(css(".lost, .faded")) == 0
}

test "pointing at the record shows that week's water, with the hollow still full" {
  tab = open_at(hollow_site())
  point_at_week(tab, 19)
  expect tab.texts(css(".reading")) == ["Week 19: river 60 cm, hollow 90 cm"]
  expect tab.attribute(css(`.water[x="36"]`), "y") == "262"
  expect tab.attribute(css(`.water[x="444"]`), "y") == "217"
}

test "the keys show a week's water before the run" {
  tab = open_at(hollow_site())
  for key in ["right", "right"] { tab.press_in(css(".chart"), key) }
  expect tab.texts(css(".reading")) == ["Week 3: river 110 cm, hollow 110 cm"]
}

fn water_shown(tab: BrowserTab) -> (List<Text>, List<Text?>) {
  levels = [36, 444].map(x => tab.attribute(css(".water[x='{x}']"), "y"))
  (tab.texts(css(".drawings")), levels)
}

test "the keys can show all that pointing at the record can" {
  set_time_limit(120s)
  tab = open_at(hollow_site())
  by_pointer = List.filled_by(30, week => {
    point_at_week(tab, week + 1)
    water_shown(tab)
  })

  tab.hover(css("h1"))
  tab.press_in(css(".chart"), "left")
  for shown in by_pointer {
    expect water_shown(tab) == shown
    tab.press("right")
  }

  for (key, week) in [("left", 28), ("home", 0), ("end", 29)] {
    tab.press(key)
    expect water_shown(tab) == by_pointer[week]
  }
}

fn week_shown(tab: BrowserTab) -> (Text, Text) {
  (tab.texts(css(".reading"))[0], tab.attribute(css(".water"), "y") else "")
}

test "a tap or a slide on the record shows that week's water, which stays until a reset" {
  tab = open_by_touch(flood_site())
  tap_week(tab, 24)
  expect week_shown(tab) == ("Week 24: river 30 cm", "307")
  slide(tab, ".chart", on_week(24), on_week(5))
  expect week_shown(tab) == ("Week 5: river 110 cm", "187")
  expect tab.is_visible("This site is fresh, so it counts if you take no hint.")
  tab.tap("Reset site")
  expect week_shown(tab) == ("Week 1: river 60 cm", "262")
}

test "a finger can show all that a mouse can, as it moves and once it has lifted" {
  set_time_limit(120s)
  tab = open_by_touch(hollow_site(), width: each(390, 1024))
  before = saved_drill(tab)
  weeks = [30, 2, 16, 11, 23, 1]
  by_mouse = weeks.map(week => {
    point_at_week(tab, week)
    water_shown(tab)
  })

  tab.hover(css("h1"))
  for turn, week in weeks {
    tap_week(tab, week)
    expect water_shown(tab) == by_mouse[turn]
  }

  tab.finger_down(css(".chart"), on_week(8).0, on_week(8).1)
  for turn, week in weeks {
    tab.finger_move(css(".chart"), on_week(week).0, on_week(week).1 + 10.0 * F64(turn))
    expect water_shown(tab) == by_mouse[turn]
  }

  tab.finger_up()
  expect saved_drill(tab) == before
}

test "the week that a finger chose stays while she scrolls, plants, takes a hint or changes year" {
  set_time_limit(120s)
  tab = open_by_touch(three_year_site(), focus: :latest)
  tap_week(tab, 24)
  top = page_top(tab)
  slide(tab, ".chart", on_week(5), (on_week(5).0, 60.0))
  expect page_top(tab) < top
  for label in ["Wider", "Take a hint", "Year 1"] { tab.tap(label) }
  expect week_shown(tab) == ("Year 1, week 24: river 80 cm", "232")
}

test "the keys and the mouse take over from a finger, and a run or a new site forgets its week" {
  set_time_limit(120s)
  tab = open_at(flood_site())
  plant(tab, right_plan)
  tap_week(tab, 24)
  tab.press_in(css(".chart"), "right")
  expect week_shown(tab).0 == "Week 25: river 30 cm"

  // A mouse only points while it's over the record, even if its button is down.
  point_at_week(tab, 5)
  tab.pointer_down()
  expect week_shown(tab).0 == "Week 5: river 110 cm"
  point_at_spot(tab, 30)
  expect week_shown(tab).0 == "Week 1: river 60 cm"
  tab.pointer_up()

  tap_week(tab, 24)
  run_to_end(tab)
  tap_week(tab, 5)
  expect week_shown(tab).0 == "Week 30: river 60 cm"
  tab.click("Replant for practice")
  expect week_shown(tab).0 == "Week 1: river 60 cm"

  tap_week(tab, 24)
  tab.click("Next site")
  expect week_shown(tab).0.starts_with("Week 1: ")
}

test "a refused run keeps the week on show, and a real one keeps it only if the keys chose it" {
  tab = open_at(flood_site())
  plant(tab, right_plan)
  is_by_keys = each(true, false)
  if is_by_keys {
    for key in ["right", "right"] { tab.press_in(css(".chart"), key) }
  } else {
    tap_week(tab, 3)
  }

  tab.set_storage_full(true)
  tab.click("Run the season")
  expect tab.has_text(css(".coach"), "paused") and week_shown(tab).0 == "Week 3: river 110 cm"

  tab.set_storage_full(false)
  run_to_end(tab)
  tab.click("Replant for practice")
  expect week_shown(tab).0
    == if is_by_keys { "Week 3: river 110 cm" } else { "Week 1: river 60 cm" }
}

test "an arrow key with Ctrl held changes no week" {
  tab = open_at(flood_site())
  tab.press_in(css(".chart"), "ctrl+right")
  expect week_shown(tab).0 == "Week 1: river 60 cm"
  tab.press_in(css(".chart"), "right")
  expect week_shown(tab).0 == "Week 2: river 60 cm"
}
