import test_tabs { BrowserTab, css }
import ../driver { coach_says, open_at, plant, run_to_end, saved_drill }
import ../rules/bank { Band }
import ../rules/samples {
  band, dipped_site, flood_site, three_year_plan, three_year_site, with_sedge_to_fill,
}

with test_tabs

const could_have_filled = "Ferry Sedge could have filled 10–15.5 m."

// The other two bands hold.
fn run_with_sedge_at(tab: BrowserTab, sedge: Band) {
  plant(tab, [band(21, 24), sedge, band(37, 39)])
  run_to_end(tab)
}

test "filling the widest ground to within half a meter of each end earns a credit" {
  tab = open_at(with_sedge_to_fill(flood_site()))
  run_with_sedge_at(tab, each(band(20, 30), band(21, 29)))
  expect coach_says(tab)[0] == "Every name held" and tab.texts(css(".credits"))[0] == "1 of 2"
  expect not tab.has_text(css("body"), could_have_filled)
}

test "a band that lives but falls short is a miss with no habit, and she's told what it left bare" {
  (site, sedge) = each(
    (flood_site(), band(20, 28)),
    (flood_site(), band(22, 30)),
    (flood_site(), band(20, 25)),
    (dipped_site(), band(50, 52)),
  )

  tab = open_at(with_sedge_to_fill(site), credits: [:average])
  run_with_sedge_at(tab, sedge)
  expect coach_says(tab)[..2] == ["Every plant lived, but ground was left bare", could_have_filled]
  expect tab.texts(css(".slot-1 .fate")) == ["All {sedge.width()} lived", could_have_filled]
  expect tab.count(css(".lost, .faded")) == 0
  expect tab.texts(css(".credits")) == ["1 of 2", "0 of 2", "0 of 2", "0 of 2", "0 of 2", "0 of 2"]
  expect tab.texts(css(".notebook tbody td:last-child")) == ["Missed"]
  tab.click("Next site")
  expect saved_drill(tab).focus == :average and saved_drill(tab).hint == :nudge
}

test "a band that runs one plant past its ground is a slip" {
  tab = open_at(with_sedge_to_fill(flood_site()))
  run_with_sedge_at(tab, band(20, 31))
  expect coach_says(tab)[0] == "Not every plant made it"
  expect tab.texts(css(".slot-1 .fate")) == ["11 of 12 lived, 1 dried out"]
  expect not tab.has_text(css("body"), could_have_filled)
}

test "bare ground is still reported when another band dies" {
  (snipebell, heading) = each(
    (band(29, 31), "This looks like overlooking the spring flood"),
    (band(36, 38), "Not every plant made it"),
  )

  tab = open_at(with_sedge_to_fill(flood_site()))
  plant(tab, [band(21, 24), band(22, 27), snipebell])
  run_to_end(tab)
  expect coach_says(tab)[0] == heading and coach_says(tab)[2] == could_have_filled
}

test "the ground to fill is that which lasts all three years" {
  (sedge, heading, fate) = each(
    (
      band(27, 32),
      "Every plant lived, but ground was left bare",
      "Ferry Sedge could have filled 13.5–18 m.",
    ),
    (band(27, 36), "Not every plant made it", "9 of 10 lived, 1 dried out in year 2"),
  )

  tab = open_at(three_year_site(), focus: :latest)
  plant(tab, three_year_plan(sedge: sedge))
  run_to_end(tab)
  expect coach_says(tab)[0] == heading and tab.texts(css(".slot-1 .fate")).last() == fate
}

// It's a first try for the sixth skill, which has one credit. "Look past the average" is learned.
fn three_year_debrief(plan: [Band]) -> BrowserTab {
  tab = open_at(three_year_site(), focus: :latest, credits: [:average, :average, :latest])
  plant(tab, plan)
  run_to_end(tab)
  tab
}

const credits_on_arrival: List<Text> = ["Learned", "0 of 2", "0 of 2", "0 of 2", "0 of 2", "1 of 2"]

test "a band that runs one plant past its ground at each end is a slip, on any card" {
  (plan, card, fate) = each(
    (
      three_year_plan(sedge: band(26, 36)),
      ".slot-1",
      "9 of 11 lived, 1 drowned in year 1, 1 dried out in year 2",
    ),
    (
      three_year_plan(snipebell: band(33, 41)),
      ".slot-2",
      "7 of 9 lived, 1 dried out in year 1, 1 drowned in year 3",
    ),
  )

  tab = three_year_debrief(plan)
  expect tab.texts(css("{card} .fate")) == [fate]
  expect coach_says(tab)[0] == "Not every plant made it"
  expect tab.texts(css(".notebook tbody td:last-child")) == ["Missed"]
  expect tab.texts(css(".credits")) == credits_on_arrival
  tab.click("Next site")
  expect saved_drill(tab).focus == :latest and saved_drill(tab).hint == :nudge
}

test "a slip at each end of one band doesn't count toward the habit that's named for another" {
  tab = three_year_debrief(three_year_plan(sedge: band(26, 36), snipebell: band(32, 35)))
  expect coach_says(tab)[0].starts_with("This looks like ")
  expect coach_says(tab)[1].starts_with("Snipebell would have held")
  expect tab.texts(css(".credits")) == credits_on_arrival
}

test "two plants lost at one end, or with none alive between them, still show a habit" {
  tab = three_year_debrief(three_year_plan(sedge: each(band(25, 36), band(25, 26))))
  expect coach_says(tab)[0] == "This looks like trusting the latest year"
  expect tab.texts(css(".credits"))[5] == "0 of 2"
}

test "a slip that an older page put down to a habit stays so in the notebook, and sets the next site" {
  tab = three_year_debrief(three_year_plan(snipebell: band(33, 41)))
  older = (tab.stored(:local, "waterline") else "")
    .replace(`"outcome":"slipped"`, `"outcome":{"missed":"average"}`)
    .replace(`"next_focus":"latest"`, `"next_focus":"average"`)
    .replace(`{"credits":2,"hint":"unaided"}`, `{"credits":0,"hint":"count"}`)
  tab.store(:local, "waterline", older)
  tab.reload()
  expect tab.texts(css(".notebook tbody td:last-child")) == ["Missed by trusting the average level"]
  expect tab.texts(css(".credits"))[0] == "0 of 2"
  expect coach_says(tab)[0] == "Not every plant made it"
  expect coach_says(tab)[2]
    == "This try stays in your notebook as it was first marked. The next site is for “Look past the average”."
  tab.click("Next site")
  expect coach_says(tab)[0] == "Hint: Look past the average"
}
