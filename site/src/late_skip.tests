import test_tabs { BoundingBox, BrowserTab, becomes_true, css, wait }
import ./driver { coach_buttons, coach_says, open_at, plant }
import ./rules/builder { habitual_plan }
import ./rules/habit { Habit }
import ./rules/samples { flood_site, three_year_plan, three_year_site }

with test_tabs

// Lets the run end by itself, and gives the place in the window where "Skip to the end" was.
fn play_to_the_end(tab: BrowserTab) -> BoundingBox {
  tab.click(css(".coach .primary"))
  tab.focus("Skip to the end")
  skip = tab.bounding_box("Skip to the end")
  expect becomes_true(15s, () => tab.is_visible("Next site"))
  skip
}

// `across` and `down` are shares of the box's width and height.
fn press_at(tab: BrowserTab, box: BoundingBox, across: F64, down: F64, is_touch: Bool = false) {
  page = tab.bounding_box(css("body"))
  (x, y) = (box.x + across * box.width - page.x, box.y + down * box.height - page.y)
  if is_touch {
    tab.finger_down(css("body"), x, y)
    tab.finger_up()
  } else {
    tab.point_at(css("body"), x, y)
    tab.pointer_down()
    tab.pointer_up()
  }
}

test "a late click on Skip to the end leaves the debrief on show" {
  set_time_limit(120s)
  tab = open_at(flood_site())
  tab.resize(1280, 900)
  plant(tab, flood_site().answer)
  skip = play_to_the_end(tab)
  wait(250ms)
  for across in [0.95, 0.5, 0.05] {
    for down in [0.95, 0.5, 0.05] {
      press_at(tab, skip, across, down)
      expect tab.has_text(css(".sheet h2"), "Site 1") and coach_says(tab)[0] == "Every name held"
    }
  }

  wait(750ms)
  tab.click("Next site")
  expect tab.has_text(css(".sheet h2"), "Site 2")
}

// Any of them could come to lie where Skip was, in some window or after some verdict.
test "for half a second after a run ends by itself, no click or tap on a button takes the debrief" {
  set_time_limit(120s)
  (site, focus, plan, width, is_touch) = each(
    (flood_site(), Habit.average, habitual_plan(:average, flood_site()), 1280, false),
    (flood_site(), Habit.average, flood_site().answer, 1024, true),
    (three_year_site(), Habit.latest, three_year_plan(), 390, true),
  )

  tab = open_at(site, focus: focus)
  plant(tab, plan)
  tab.resize(width, 900)
  for _ in 0..2 {
    skip = play_to_the_end(tab)
    debrief = coach_says(tab)
    wait(450ms)
    press_at(tab, skip, 0.5, 0.5, is_touch: is_touch)
    for label in coach_buttons(tab) {
      if is_touch { tab.tap(label) } else { tab.click(label) }
      expect coach_says(tab) == debrief
    }

    // A practice run ends in the same way.
    wait(550ms)
    tab.click("Replant for practice")
  }
}

test "a finger that lands within that half second doesn't take the debrief as it lifts" {
  set_time_limit(120s)
  tab = open_at(flood_site())
  plant(tab, flood_site().answer)
  _ = play_to_the_end(tab)
  wait(450ms)
  tab.finger_down("Next site", 20.0, 10.0)
  wait(100ms)
  tab.finger_up()
  expect coach_says(tab)[0] == "Every name held"
  wait(450ms)
  tab.tap("Next site")
  expect tab.has_text(css(".sheet h2"), "Site 2")
}

type Ending = skipped | scrubbed | watched_again | by_itself

test "there's no wait after she skips, or for the keys" {
  set_time_limit(120s)
  tab = open_at(flood_site())
  plant(tab, flood_site().answer)
  ending = each(Ending.all)
  tab.click("Run the season")
  if ending is :skipped | :watched_again { tab.click("Skip to the end") }
  if ending == :scrubbed { tab.type("Week", "30") }
  if ending == :watched_again { tab.click("Play") }
  expect becomes_true(15s, () => tab.is_visible("Play"))
  if ending == :by_itself { tab.press_in("Next site", "enter") } else { tab.click("Next site") }
  expect tab.has_text(css(".sheet h2"), "Site 2")
}
