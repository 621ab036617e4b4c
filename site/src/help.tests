import test_tabs { BrowserTab, css, open_tab }
import ./driver { coach_says, draw, open_at, plant, run_to_end, saved_drill }
import ./rules/samples {
  average_plan, band, dipped_site, flood_site, spring_flood_plan, three_year_site,
}
import ./rules/traps { suits_a_saved_site }

with test_tabs

// Whether the nudge, the counts and the answer are each on show.
fn help_shown(tab: BrowserTab) -> List<Bool> {
  [".spotlight", ".tally", ".living"].map(selector => tab.count(css(selector)) > 0)
}

// Each box is a slot, and its first and last spots.
fn expect_just_these_boxes(tab: BrowserTab, boxes: [(Int, Int, Int)]) {
  expect tab.count(css(".living")) == boxes.size
  for (slot, first, last) in boxes {
    (x, width) = (36 + 12 * first, 12 * (last - first + 1))
    expect tab.count(css(".lane.slot-{slot} .living[x='{x}'][width='{width}']")) == 1
  }
}

test "nothing helps until she asks, and then each hint adds to the last" {
  tab = open_at(flood_site())
  draw(tab, 22, 27)
  expect help_shown(tab) == [false, false, false]
  tab.double_click("Take a hint")
  expect help_shown(tab) == [true, false, false]
  expect coach_says(tab)[0] == "Hint: Look past the average"
  tab.click("More help")
  expect help_shown(tab) == [true, true, false]
  tab.click("More help")
  expect help_shown(tab) == [true, true, true]
}

test "the last hint and the debrief box all of each plant's living ground, and no more" {
  tab = open_at(dipped_site())
  if each(true, false) {
    for label in ["Take a hint", "More help", "More help"] { tab.click(label) }
  } else {
    plant(tab, [band(0, 11), band(0, 11), band(0, 11)])
    run_to_end(tab)
  }

  expect_just_these_boxes(tab, [(0, 20, 25), (0, 50, 52), (1, 20, 30), (1, 50, 52), (2, 37, 40)])
}

test "the counts are those of the band's worst plants" {
  tab = open_at(flood_site())
  tab.click("Take a hint")
  tab.click("More help")
  draw(tab, 22, 27)
  expect tab.texts(css(".tally .total")) == [
    "Longest flood: 8 weeks, within its limit of 12",
    "Longest drought: 6 weeks, over its limit of 3",
  ]
  expect tab.texts(css(".root-label")) == ["roots end at 36 cm"]
  expect tab.count(css(`.flood .hard-week[y="187"][height="66"]`)) == 8
  expect tab.attribute(css(".drought .hard-week:first-child"), "x") == "323"
}

test "the debrief counts the weeks for the first plant that missed" {
  tab = open_at(flood_site())
  plant(tab, [band(21, 24), band(27, 32), band(37, 39)])
  run_to_end(tab)
  expect tab.texts(css(".fatal .total")) == ["Longest drought: 6 weeks, over its limit of 2"]
}

test "a hint can't be hidden by taking it in another tab, or by reloading" {
  tab = open_at(flood_site())
  other = open_tab("/")
  other.click("Take a hint")
  other.close()
  if each(false, true) { tab.reload() }
  plant(tab, flood_site().answer)
  run_to_end(tab)
  expect coach_says(tab)[2] == "With a hint, it doesn’t count yet. The next site has none."
}

test "a miss leads to sites built against its habit, with less help each time" {
  set_time_limit(120s)
  tab = open_at(flood_site())
  plant(tab, spring_flood_plan)
  run_to_end(tab)
  for expected in [[true, true, false], [true, false, false], [false, false, false]] {
    tab.click("Next site")
    site = saved_drill(tab).site
    expect suits_a_saved_site(Habit.spring, site)
    plant(tab, site.answer)
    expect help_shown(tab) == expected
    run_to_end(tab)
  }

  expect coach_says(tab)[2] == "That’s 1 of 2 unaided sites for “Count the spring flood”."
}

test "a reset puts her hints away, but the site still earns no credit, and the coach says so" {
  set_time_limit(120s)
  tab = open_at(flood_site())
  briefing = coach_says(tab)
  for label in ["Take a hint", "More help", "More help", "Reset site"] { tab.click(label) }
  if each(false, true) { tab.reload() }
  plant(tab, flood_site().answer)
  expect help_shown(tab) == [false, false, false] and tab.is_visible("Take a hint")
  expect coach_says(tab)
    == briefing[..2] + ["You’ve had a hint, so this site won’t count toward the skill."]
  run_to_end(tab)
  expect tab.texts(css(".credits"))[0] == "0 of 2"
  expect tab.texts(css(".notebook tbody td:last-child")) == ["Held, with a hint"]
}

// She misses the first site by trusting the average.
fn at_a_site_with_the_second_hint() -> BrowserTab {
  tab = open_at(flood_site())
  plant(tab, average_plan)
  run_to_end(tab)
  tab.click("Next site")
  tab
}

test "a reset keeps the hint that the site opened with, and no more" {
  set_time_limit(120s)
  tab = at_a_site_with_the_second_hint()
  on_arrival = tab.screen()
  draw(tab, 20, 30)
  expect help_shown(tab) == [true, true, false]
  if each(false, true) { tab.click("More help") }
  tab.click("Reset site")
  expect tab.screen() == on_arrival and help_shown(tab) == [true, false, false]
  expect coach_says(tab)[0] == "Hint: Look past the average"
  draw(tab, 20, 30)
  expect help_shown(tab) == [true, true, false]
}

test "a run changes the next site's hint, but not the one that a reset goes back to" {
  set_time_limit(120s)
  tab = at_a_site_with_the_second_hint()
  tab.click("More help")
  plant(tab, saved_drill(tab).site.answer)
  run_to_end(tab)

  // The page from before resets didn't save the hint that a site opened with.
  if each(false, true) {
    older = (tab.stored(:local, "waterline") else "").replace(`"opened_with":"count",`, "")
    expect not older.contains("opened_with")
    tab.store(:local, "waterline", older)
    tab.reload()
  }

  tab.click("Reset site")
  draw(tab, 20, 30)
  expect help_shown(tab) == [true, true, false]
}

test "the first hint at a three-year site sends her to every year" {
  tab = open_at(three_year_site(), focus: :latest)
  expect tab.count(css(".picked-out")) == 0
  tab.click("Take a hint")
  expect coach_says(tab)[0] == "Hint: Plan for wet and dry years"
  expect coach_says(tab)[1]
    .starts_with("Find the longest flood and the longest drought in any year")
  expect tab.count(css(".years.picked-out")) == 1
}

fn sedge_with_counts(first: Int, last: Int) -> BrowserTab {
  tab = open_at(three_year_site(), focus: :latest)
  for label in ["Take a hint", "More help", "Ferry Sedge"] { tab.click(label) }
  draw(tab, first, last)
  tab
}

test "the counts give their years whichever is on show, and number only that year's weeks" {
  tab = sedge_with_counts(20, 40)
  for (year, flooded, dry) in [(3, 0, 0), (1, 12, 0), (2, 0, 6)] {
    tab.click("Year {year}")
    expect tab.texts(css(".tally .total")) == [
      "Longest flood: 12 weeks in year 1, over its limit of 10",
      "Longest drought: 6 weeks in year 2, over its limit of 2",
    ]
    expect tab.count(css(".flood .count")) == flooded and tab.count(css(".drought .count")) == dry
    expect tab.count(css(".hard-week")) == flooded + dry
  }
}

test "a count gives the earliest year on a tie, and none for zero weeks" {
  expect sedge_with_counts(27, 35).texts(css(".tally .total")) == [
    "Longest flood: 6 weeks in year 2, within its limit of 10",
    "Longest drought: 0 weeks, within its limit of 2",
  ]
}

test "the last hint boxes the ground that lasts all three years" {
  tab = sedge_with_counts(27, 35)
  tab.click("More help")
  expect_just_these_boxes(tab, [(0, 20, 30), (1, 27, 35), (2, 34, 40)])
}
