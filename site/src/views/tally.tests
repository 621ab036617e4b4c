import test_tabs { css }
import ../driver { draw, open_at }
import ../rules/bank { Record }
import ../rules/samples { flood_site, three_year_site }

test "two-digit numbers are a line apart, and each stays near its own week's water" (
  levels: Record,
  stress: Stress,
) {
  // Neighbors are close on a real record, and these are low enough to meet the calendar.
  close = levels.map(level => Height(10 + level / 10))
  baselines = number_baselines(close, stress)
  for place in 9..close.size {
    expect (baselines[place] - baselines[place - 1]).abs() >= 10.0
  }

  for place, y in baselines {
    expect (y - height_y(close[place])).abs() < 30.0 and y <= base_y
  }
}

test "a long flood's weeks are all numbered, and the two-digit ones take turns in two rows"
    with test_tabs {
  tab = open_at(flood_site())
  for label in ["Take a hint", "More help"] { tab.click(label) }
  draw(tab, 15, 18)
  expect tab.texts(css(".flood .count")) == List.filled_by(22, week => "{week + 1}")
  expect tab.texts(css(`.count[y="258"]`)) == ["1", "2", "11", "13", "15", "17", "19", "21"]
  expect tab.texts(css(`.count[y="248"]`)) == ["12", "14", "18", "20", "22"]
}

test "the ground's label keeps clear of a flood's numbers" with test_tabs {
  tab = open_at(three_year_site(), focus: :latest)
  for label in ["Take a hint", "More help", "Year 1"] { tab.click(label) }
  draw(tab, 5, 10)
  label = tab.bounding_box(css(".ground-label"))
  numbers = tab.bounding_boxes(css(".count"))
  expect numbers.size == 30 and not numbers.any(number => number.overlaps(label))
}
