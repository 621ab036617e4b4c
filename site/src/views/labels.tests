import test_tabs { BrowserTab, css }
import ../driver { draw, open_at }
import ../rules/bank { Hollow }
import ../rules/builder { build_site }
import ../rules/habit { Habit }
import ../rules/samples {
  band, even_bank, hollow_site, three_year_bank, three_year_hollow_bank, three_year_site,
}
import ../rules/strain { worst_strain }
import ./scale { week_at }
import ./tally { has_root_line }

fn are_touching(a: NameLabel, b: NameLabel) -> Bool {
  (a.x - b.x).abs() < a.half_width + b.half_width and (a.y - b.y).abs() < a.height
}

test "names stay in the drawing and off each other" (
  first: Band,
  second: Band,
  third: Band,
  layout: Layout,
) {
  labels = place_names(hollow_site(), [first, second, third], layout)
  for label in labels {
    expect margin <= label.x - label.half_width and label.x + label.half_width <= section_width
    expect label.y >= name_height * layout.name_scale
    expect labels.count(other => are_touching(label, other)) == 1
  }
}

// A record's line is unbroken, so it's either over the whole label or under the whole of it.
fn is_off_the_records(label: Area, bank: Bank, year: Size) -> Bool {
  [bank.rivers[year], (bank.hollow?.levels else bank.rivers)[year]].all(levels => {
    passing = levels[week_at(label.left - 1.0)..=week_at(label.right + 1.0)].map(it => height_y(it))
    passing.all(y => y < label.top - 1.0) or passing.all(y => y > label.bottom + 1.0)
  })
}

test "whatever the records, the roots' label is in the drawing and off their lines" (
  river: Record,
  pond: Record,
  line: Height,
) {
  bank = Bank {
    ..even_bank(),
    rivers: [river],
    hollow: Hollow { extent: band(0, 9), levels: [pond] },
  }

  label = place_root_label(bank, 0, line, [])
  expect is_off_the_records(label, bank, 0)
  expect margin <= label.left and label.right <= chart_width
  expect 0.0 <= label.top and label.bottom <= base_y
}

test "at a built site, the roots' label is under the gauge's top, and off the counts too" (
  seed: u32,
  habit: Habit,
  planted: Band,
) {
  site = build_site(seed, 1, habit)
  for order in site.orders {
    counts = Stress.all.map(stress => worst_strain(site.bank, order.species, planted, stress))
    drought = counts.first_where(has_root_line) else continue
    for year in 0..site.bank.year_count() {
      taken = taken_areas(site.bank, year, planted, counts)
      label = place_root_label(site.bank, year, drought.line, taken)
      expect is_off_the_records(label, site.bank, year)
      expect label.is_clear_of(taken)
      expect label.top > height_y(200)
    }
  }
}

test "the roots' label stays on its line wherever there's room, and as far left as it can" {
  // Year 1 is at 60 cm, but for 80 in weeks 15 to 26. Year 3 falls from 100 to 60 after week 6.
  (year, line, left, top) = each(
    (0, 30, 40.0, 290.0),
    (0, 54, 40.0, 271.0),
    (0, 60, 222.0, 245.0),
    (2, 60, 40.0, 265.0),
    (2, 80, 118.0, 215.0),
  )

  label = place_root_label(three_year_bank(), year, line, [])
  expect label.left == left and label.top == top
}

// The label as the browser drew it, in the drawing's own units.
fn label_drawn(tab: BrowserTab) -> Area {
  (chart, label) = (tab.bounding_box(css(".chart")), tab.bounding_box(css(".root-label")))
  scale = chart_width / chart.width
  (left, top) = ((label.x - chart.x) * scale, (label.y - chart.y) * scale)
  Area { left, right: left + label.width * scale, top, bottom: top + label.height * scale }
}

test "the roots' label keeps off each year's records, its counted weeks and the ground's label"
    with test_tabs {
  set_time_limit(120s)
  site = each(three_year_site(), three_year_site(bank: three_year_hollow_bank()))
  tab = open_at(site, focus: :latest)
  for label in ["Take a hint", "More help", "Ferry Sedge"] { tab.click(label) }
  draw(tab, 27, 38)
  expect tab.texts(css(".root-label")) == ["roots end at 54 cm"]
  for width in [1280, 390] {
    tab.resize(width, 800)
    for year in 0..3 {
      tab.click("Year {year + 1}")
      expect is_off_the_records(label_drawn(tab), site.bank, year)
      label = tab.bounding_box(css(".root-label"))
      others = tab.bounding_boxes(css(".count, .drought .hard-week, .ground-label"))
      expect not others.any(other => other.overlaps(label))
    }
  }
}

test "two-digit numbers are a line apart, and each stays near its own week's water" (
  levels: Record,
  stress: Stress,
) {
  // Neighbors are close on a real record, and these are low enough to meet the calendar.
  close = levels.map(level => Height(10 + level / 10))
  baselines = number_baselines(close, stress)
  for place in 9..close.size {
    expect (baselines[place] - baselines[place - 1]).abs() >= 10.0
  }

  for place, y in baselines {
    expect (y - height_y(close[place])).abs() < 30.0 and y <= base_y
  }
}

test "the ground's label keeps clear of a flood's numbers" with test_tabs {
  tab = open_at(three_year_site(), focus: :latest)
  for label in ["Take a hint", "More help", "Year 1"] { tab.click(label) }
  draw(tab, 5, 10)
  label = tab.bounding_box(css(".ground-label"))
  numbers = tab.bounding_boxes(css(".count"))
  expect numbers.size == 30 and not numbers.any(number => number.overlaps(label))
}
