// Drills that earlier versions of the page saved.
import test_tabs { BrowserTab, css, open_tab, role }
import ./driver { coach_says, draw, placements, plant, run_to_end, saved_drill }
import ./rules/habit { Habit }

with test_tabs

fn open_save(text: [u8]) -> BrowserTab {
  tab = open_tab("/")
  tab.store(:local, "waterline", text.utf8())
  tab.reload()
  tab
}

// The page wrote this before any card asked for all of its widest ground.
const three_widths: [u8] = embed "three_widths.json"

test "a drill that was saved with three widths opens as it was, and is marked by them" {
  set_time_limit(120s)
  tab = open_save(three_widths)
  expect tab.texts(css(".sheet h2")) == ["Site 4 Sample Bank"]
  expect tab.texts(css(".credits"))[0] == "1 of 2" and tab.count(css(".notebook tbody tr")) == 3
  expect Habit.all.map(habit => saved_drill(tab).progress.skill(habit).hint.level)
    == [0, 1, 0, 0, 0, 0]
  expect placements(tab)[0] == "10.5–12.5 m, ground at 63–72 cm"
  expect tab.texts(css("dd:last-child")) == ["2 m or wider", "3 m or wider", "1.5 m or wider"]
  expect not tab.has_text(css("body"), "all of its widest ground")

  for (name, first, last) in [("Ferry Sedge", 20, 25), ("Snipebell", 37, 39)] {
    tab.click(name)
    draw(tab, first, last)
  }

  run_to_end(tab)
  expect tab.texts(css(".credits"))[0] == "Learned"
  tab.click("Next site")
  expect tab.count(css("dd", text: "all of its widest ground")) == 1
}

// The page wrote this when it had five skills and one year to a site. She has held ten sites
// unaided, and the tenth verdict is showing.
const five_skills: [u8] = embed "five_skills.json"

test "a drill that was saved with one year to a site opens at its verdict, with its hollow" {
  tab = open_save(five_skills)
  expect tab.texts(css(".sheet h2")) == ["Site 10 Osier Meadow"]
  expect coach_says(tab)[0] == "Every name held" and tab.count(css(".notebook tbody tr")) == 10
  expect tab.texts(css(".reading")) == ["Week 30: river 45 cm, hollow 55 cm"]
}

test "a drill that was finished with five skills goes on to the sixth, after the site that was next" {
  set_time_limit(120s)
  tab = open_save(five_skills)
  expect tab.texts(css(".credits"))
    == ["Learned", "Learned", "Learned", "Learned", "Learned", "0 of 2"]
  for (focus, tabs) in [(Habit.average, 0), (:latest, 3), (:latest, 3)] {
    expect tab.texts(css(".standing")) == ["5 of 6 skills learned"]
    expect not tab.is_visible("You’re ready for planting season")
    tab.click("Next site")
    expect saved_drill(tab).focus == focus and tab.count(role(:tab)) == tabs
    plant(tab, saved_drill(tab).site.answer)
    run_to_end(tab)
  }

  expect tab.is_visible("You’re ready for planting season")
}

test "a tab with unsaved work takes up a save from a tab that still has five skills" {
  tab = open_tab("/")
  tab.set_storage_full(true)
  tab.click("Wider")
  tab.store(:local, "waterline", five_skills.utf8())
  expect tab.texts(css(".standing")) == ["5 of 6 skills learned"]
}
