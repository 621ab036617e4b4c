import test_tabs { css }
import ../driver { draw, open_at }
import ../rules/samples { flood_site }

test "a long flood's weeks are all numbered, and the two-digit ones take turns in two rows"
    with test_tabs {
  tab = open_at(flood_site())
  for label in ["Take a hint", "More help"] { tab.click(label) }
  draw(tab, 15, 18)
  expect tab.texts(css(".flood .count")) == List.filled_by(22, week => "{week + 1}")
  expect tab.texts(css(`.count[y="258"]`)) == ["1", "2", "11", "13", "15", "17", "19", "21"]
  expect tab.texts(css(`.count[y="248"]`)) == ["12", "14", "18", "20", "22"]
}
