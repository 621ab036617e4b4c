import test_tabs { css }
import ../driver { open_at, plant, run_to_end }
import ../rules/samples { band, even_bank, three_year_bank, three_year_plan, three_year_site }

test "a card counts each plant once, in order of year, drowned before dried out" {
  (dry_spring, both) = (three_year_bank().rivers[1], even_bank().rivers[0])
  bank = Bank { ..three_year_bank(), rivers: [dry_spring, both, both] }

  // Below 90 cm Snipebell drowns in year 1, and below 110 in year 2. Above 120 it dries out in
  // year 1.
  planted = band(29, 41)
  expect fate_counts(bank, bank.losses(:snipebell, planted), planted.width()).join(", ")
    == "4 of 13 lived, 1 drowned in year 1, 1 dried out in year 1, 7 drowned in year 2"
}

test "a card's lines break only between counts" with test_tabs {
  set_time_limit(120s)
  tab = open_at(three_year_site(), focus: :latest)
  plant(tab, three_year_plan(sedge: band(20, 40)))
  run_to_end(tab)
  expect tab.texts(css(".slot-1 .fate span"))
    == ["9 of 21 lived", "7 drowned in year 1", "5 dried out in year 2"]

  for width in [1280, 768, 390, 320] {
    tab.resize(width, 800)
    line_height = tab.bounding_box(css(".slot-0 .fate")).height
    counts = tab.bounding_boxes(css(".slot-1 .fate span"))
    expect counts.all(count => count.height <= line_height)
    expect not tab.overflows_horizontally(css(".plant-card.slot-1"))
  }
}
