import test_tabs { BrowserTab, css, open_tab, role }
import ../driver { coach_says, open_at, saved_drill, y_of }
import ../rules/samples { flood_site, three_year_hollow_bank, three_year_site }

with test_tabs

fn year_shown(tab: BrowserTab) -> List<Text> { tab.texts(css("[aria-selected=true]")) }

test "a site opens on year 3, and each year shows its own records and its own water on the bank" {
  tab = open_at(three_year_site(bank: three_year_hollow_bank()), focus: :latest)
  expect tab.texts(role(:tab)) == ["Year 1", "Year 2", "Year 3"] and year_shown(tab) == ["Year 3"]

  // A height of h cm is at y = 352 - 1.5 h, and week w ends at x = 36 + 13 w.
  for (year, level, hollow, average, river_step, hollow_step) in [
    (1, 60, 60, 68, "V262 H218 V232 H231", "V262 H283 V217 H296"),
    (2, 45, 60, 63, "V284.5 H114 V262 H127", "V262 H257 V217 H270"),
    (3, 100, 100, 68, "V202 H114 V262 H127", "V202 H192 V262 H205"),
  ] {
    tab.click("Year {year}")
    expect (tab.attribute(css(".river.record"), "d") else "").contains(river_step)
    expect (tab.attribute(css(".pond.record"), "d") else "").contains(hollow_step)
    expect tab.texts(css(".reading"))
      == ["Year {year}, week 1: river {level} cm, hollow {hollow} cm"]
    expect tab.texts(css(".legend text"))[1] == "River’s average, {average} cm"
    expect tab.attribute(css(`.water[x="36"]`), "y") == "{y_of(level)}"
  }
}

test "a year can be chosen by touch or keys, which is no hint and moves no band" {
  tab = open_at(three_year_site(), focus: :latest)
  tab.click("Wider")
  before = saved_drill(tab)
  tab.tap("Year 1")
  expect year_shown(tab) == ["Year 1"]
  for (key, year) in [("right", 2), ("end", 3), ("left", 2)] {
    tab.press(key)
    expect year_shown(tab) == ["Year {year}"]
  }

  expect saved_drill(tab) == before and tab.count(css(".spotlight, .tally, .living")) == 0
}

test "a one-year site has no year to choose, even if it arrives from another tab" {
  one_year = open_at(flood_site()).stored(:local, "waterline")
  tab = open_at(three_year_site(), focus: :latest)
  three_years = tab.stored(:local, "waterline")
  tab.click("Year 2")
  tab.store(:local, "waterline", one_year)
  expect tab.count(role(:tab)) == 0 and tab.texts(css(".reading")) == ["Week 1: river 60 cm"]
  expect coach_says(tab)[1].ends_with("drought. Every plant in the band has to last the season.")
  tab.store(:local, "waterline", three_years)
  expect year_shown(tab) == ["Year 3"]
}

test "the briefing says that plants must last all three years, with a hint or without" {
  tab = open_at(three_year_site(), focus: :latest)
  if each(false, true) { tab.click("Take a hint") }
  expect coach_says(tab)[2]
    == "Every plant must last all three years. Winter ends any flood or drought."
  expect not tab.has_text(css(".coach"), "last the season")
}

test "a screen reader is given every year's figures" {
  figures = open_at(three_year_site(bank: three_year_hollow_bank()), focus: :latest)
    .texts(css(".figures p"))
  expect figures.size == 7
  expect figures[2].starts_with("The river in year 2. Week 1: 45.")
  expect figures[5].starts_with("The hollow in year 3, at 22–25 m. Week 1: 100.")
}
