import test_tabs { BrowserTab, css, role }
import ../driver { coach_says, open_at, plant, run_to_end, saved_drill }
import ../rules/bank { Band }
import ../rules/samples {
  average_plan, band, dipped_site, doubtful_plan, flood_site, spring_flood_plan, three_year_plan,
  three_year_site, with_sedge_to_fill,
}
import ../rules/site { Plan }

with test_tabs

test "a miss is explained by its habit, naming only the plants that it explains" {
  tab = open_at(flood_site())
  plant(tab, [band(0, 3), band(22, 27), band(21, 23)])
  run_to_end(tab)
  expect coach_says(tab)[0] == "This looks like overlooking the spring flood"
  expect coach_says(tab)[1].starts_with("Snipebell would have held if spring had been no wetter")
}

test "two plants that a habit explains are both named" {
  tab = open_at(flood_site())
  plant(tab, [band(26, 29), band(28, 33), band(37, 39)])
  run_to_end(tab)
  expect coach_says(tab)[0] == "This looks like missing the summer low"
  expect coach_says(tab)[1].starts_with(
    "Pewter Rush and Ferry Sedge would have held if late summer had been no drier than June’s 60 cm."
  )
}

test "a habit that explains all three bands sets a site with hints, which earns no credit" {
  set_time_limit(120s)
  tab = open_at(flood_site())
  plant(tab, average_plan)
  run_to_end(tab)
  expect coach_says(tab)[1]
    .starts_with("All three would have held if the water had stayed at its average of 70 cm.")
  expect coach_says(tab).last()
    == "The next site is built so that this habit fails, and comes with hints."

  tab.click("Next site")
  plant(tab, saved_drill(tab).site.answer)
  run_to_end(tab)
  expect coach_says(tab)[1..] == [
    "This site was built to catch the habit of trusting the average level.",
    "With a hint, it doesn’t count yet. The next site has a lighter one.",
  ]
  expect tab.texts(css(".credits")) == ["0 of 2"; 6]
}

test "a replay that holds changes neither the skills nor the notebook" {
  tab = open_at(flood_site())
  plant(tab, [band(21, 24), band(22, 27), band(35, 37)])
  run_to_end(tab)
  tab.click("Replant for practice")
  tab.click("Inland")
  tab.click("Inland")
  run_to_end(tab)
  expect coach_says(tab)[0] == "Every name held"
  expect coach_says(tab)[2] == "That was practice, so your skills haven’t changed."
  expect tab.texts(css(".credits")) == ["0 of 2"; 6]
  expect tab.texts(css(".skills li:nth-child(2) small")) == ["1 miss"]
  expect tab.texts(css(".notebook tbody td:last-child"))
    == ["Missed by overlooking the spring flood"]
}

const skill_stands = "Another habit would explain this too, so your skill stands."

test "a doubtful miss leaves her skill standing, and still sets her next site" {
  tab = open_at(with_sedge_to_fill(flood_site()), credits: [:drawdown, :drawdown])
  plant(tab, doubtful_plan)
  run_to_end(tab)
  expect coach_says(tab)[0] == "This looks like missing the summer low"
  expect tab.is_visible(skill_stands) and tab.texts(css(".credits"))[2] == "Learned"
  expect tab.texts(css(".notebook tbody td:last-child")) == ["Missed by missing the summer low"]

  tab.click("Replant for practice")
  run_to_end(tab)
  expect not tab.is_visible(skill_stands)
  tab.click("Next site")
  expect coach_says(tab)[0] == "Hint: Follow the summer low"
    and saved_drill(tab).strongest_hint == :count
}

test "the debrief says that a skill stands just when it has kept a credit" {
  (focus, credits, plan, left) = each(
    (Habit.average, 1, doubtful_plan, 1),
    (Habit.average, 0, doubtful_plan, 0),
    (Habit.drawdown, 2, doubtful_plan, 0),
    // Ten of the Ferry Sedge dry out, which only the summer low explains.
    (Habit.average, 2, Plan([band(21, 24), band(20, 40), band(37, 39)]), 0),
  )

  tab = open_at(
    with_sedge_to_fill(flood_site()),
    focus: focus,
    credits: List.filled(credits, Habit.drawdown),
  )
  plant(tab, plan)
  run_to_end(tab)
  expect coach_says(tab)[0] == "This looks like missing the summer low"
  expect tab.texts(css(".credits"))[2] == "{left} of 2"
  expect tab.is_visible(skill_stands) == (left > 0)
}

const could_have_filled = "Ferry Sedge could have filled 10–15.5 m."

// The other two bands hold.
fn run_with_sedge_at(tab: BrowserTab, sedge: Band) {
  plant(tab, [band(21, 24), sedge, band(37, 39)])
  run_to_end(tab)
}

test "filling the widest ground to within half a meter of each end earns a credit" {
  tab = open_at(with_sedge_to_fill(flood_site()))
  run_with_sedge_at(tab, each(band(20, 30), band(21, 29)))
  expect coach_says(tab)[0] == "Every name held" and tab.texts(css(".credits"))[0] == "1 of 2"
  expect not tab.has_text(css("body"), could_have_filled)
}

test "a band that lives but falls short is a miss with no habit, and she's told what it left bare" {
  (site, sedge) = each(
    (flood_site(), band(20, 28)),
    (flood_site(), band(22, 30)),
    (flood_site(), band(20, 25)),
    (dipped_site(), band(50, 52)),
  )

  tab = open_at(with_sedge_to_fill(site), credits: [:average])
  run_with_sedge_at(tab, sedge)
  expect coach_says(tab)[..2] == ["Every plant lived, but ground was left bare", could_have_filled]
  expect tab.texts(css(".slot-1 .fate")) == ["All {sedge.width()} lived", could_have_filled]
  expect tab.count(css(".lost, .faded")) == 0
  expect tab.texts(css(".credits")) == ["1 of 2", "0 of 2", "0 of 2", "0 of 2", "0 of 2", "0 of 2"]
  expect tab.texts(css(".notebook tbody td:last-child")) == ["Missed"]
  tab.click("Next site")
  expect saved_drill(tab).focus == :average and saved_drill(tab).strongest_hint == :nudge
}

test "a band that runs one plant past its ground is a slip" {
  tab = open_at(with_sedge_to_fill(flood_site()))
  run_with_sedge_at(tab, band(20, 31))
  expect coach_says(tab)[0] == "Not every plant made it"
  expect tab.texts(css(".slot-1 .fate")) == ["11 of 12 lived, 1 dried out"]
  expect not tab.has_text(css("body"), could_have_filled)
}

test "bare ground is still reported when another band dies" {
  (snipebell, heading) = each(
    (band(29, 31), "This looks like overlooking the spring flood"),
    (band(36, 38), "Not every plant made it"),
  )

  tab = open_at(with_sedge_to_fill(flood_site()))
  plant(tab, [band(21, 24), band(22, 27), snipebell])
  run_to_end(tab)
  expect coach_says(tab)[0] == heading and coach_says(tab)[2] == could_have_filled
}

test "the ground to fill is that which lasts all three years" {
  (sedge, heading, fate) = each(
    (
      band(27, 32),
      "Every plant lived, but ground was left bare",
      "Ferry Sedge could have filled 13.5–18 m.",
    ),
    (band(27, 36), "Not every plant made it", "9 of 10 lived, 1 dried out in year 2"),
  )

  tab = open_at(three_year_site(), focus: :latest)
  plant(tab, three_year_plan(sedge: sedge))
  run_to_end(tab)
  expect coach_says(tab)[0] == heading and tab.texts(css(".slot-1 .fate")).last() == fate
}

test "a band that's right for year 3 alone is put down to trusting the latest year" {
  tab = open_at(three_year_site(), focus: :latest, credits: [:latest])
  plant(tab, three_year_plan(sedge: band(20, 40)))
  run_to_end(tab)
  expect tab.texts(css(".slot-1 .fate"))
    == ["9 of 21 lived, 7 drowned in year 1, 5 dried out in year 2"]
  expect coach_says(tab)[0] == "This looks like trusting the latest year"
  expect coach_says(tab)[1]
    .starts_with("Ferry Sedge would have held if every year had been like year 3.")
  expect tab.texts(css(".notebook tbody td:last-child")) == ["Missed by trusting the latest year"]
  expect tab.texts(css(".credits"))[5] == "0 of 2"
  tab.click("Next site")
  expect tab.count(role(:tab)) == 3 and saved_drill(tab).strongest_hint == :count
}

test "another habit can be caught at a three-year site, and its next site has one year" {
  tab = open_at(three_year_site(), focus: :latest, credits: [:average, :average, :latest])
  plant(tab, three_year_plan(snipebell: band(28, 30)))
  run_to_end(tab)
  expect tab.texts(css(".slot-2 .fate"))
    == ["0 of 3 lived, 2 drowned in year 2, 1 drowned in year 3"]
  expect coach_says(tab)[0] == "This looks like trusting the average level"
  expect coach_says(tab)[1].contains("its average of 68, 63 and 68 cm")
  expect tab.texts(css(".credits")) == ["0 of 2", "0 of 2", "0 of 2", "0 of 2", "0 of 2", "1 of 2"]
  tab.click("Next site")
  expect tab.count(role(:tab)) == 0 and saved_drill(tab).focus == :average
}

// It's a first try for the sixth skill, which has one credit. "Look past the average" is learned.
fn three_year_debrief(plan: [Band]) -> BrowserTab {
  tab = open_at(three_year_site(), focus: :latest, credits: [:average, :average, :latest])
  plant(tab, plan)
  run_to_end(tab)
  tab
}

const credits_on_arrival: List<Text> = ["Learned", "0 of 2", "0 of 2", "0 of 2", "0 of 2", "1 of 2"]

test "a band that runs one plant past its ground at each end is a slip, on any card" {
  (plan, card, fate) = each(
    (
      three_year_plan(sedge: band(26, 36)),
      ".slot-1",
      "9 of 11 lived, 1 drowned in year 1, 1 dried out in year 2",
    ),
    (
      three_year_plan(snipebell: band(33, 41)),
      ".slot-2",
      "7 of 9 lived, 1 dried out in year 1, 1 drowned in year 3",
    ),
  )

  tab = three_year_debrief(plan)
  expect tab.texts(css("{card} .fate")) == [fate]
  expect coach_says(tab)[0] == "Not every plant made it"
  expect tab.texts(css(".notebook tbody td:last-child")) == ["Missed"]
  expect tab.texts(css(".credits")) == credits_on_arrival
  tab.click("Next site")
  expect saved_drill(tab).focus == :latest and saved_drill(tab).strongest_hint == :nudge
}

test "a slip at each end of one band doesn't count toward the habit that's named for another" {
  tab = three_year_debrief(three_year_plan(sedge: band(26, 36), snipebell: band(32, 35)))
  expect coach_says(tab)[0].starts_with("This looks like ")
  expect coach_says(tab)[1].starts_with("Snipebell would have held")
  expect tab.texts(css(".credits")) == credits_on_arrival
}

test "two plants lost at one end, or with none alive between them, still show a habit" {
  tab = three_year_debrief(three_year_plan(sedge: each(band(25, 36), band(25, 26))))
  expect coach_says(tab)[0] == "This looks like trusting the latest year"
  expect tab.texts(css(".credits"))[5] == "0 of 2"
}

test "a slip that an older page put down to a habit stays so in the notebook, and sets the next site" {
  tab = three_year_debrief(three_year_plan(snipebell: band(33, 41)))
  older = (tab.stored(:local, "waterline") else "")
    .replace(`"outcome":"slipped"`, `"outcome":{"missed":"average"}`)
    .replace(`"next_focus":"latest"`, `"next_focus":"average"`)
    .replace(`{"credits":2,"hint":"unaided"}`, `{"credits":0,"hint":"count"}`)
  tab.store(:local, "waterline", older)
  tab.reload()
  expect tab.texts(css(".notebook tbody td:last-child")) == ["Missed by trusting the average level"]
  expect tab.texts(css(".credits"))[0] == "0 of 2"
  expect coach_says(tab)[0] == "Not every plant made it"
  expect coach_says(tab)[2]
    == "This try stays in your notebook as it was first marked. The next site is for “Look past the average”."
  tab.click("Next site")
  expect coach_says(tab)[0] == "Hint: Look past the average"
}
