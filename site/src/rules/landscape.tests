import ./samples { even_bank }

test "a hollow fills with the river, drains to its lip, and then seeps away" {
  levels = ponded(even_bank().rivers[0], 100, 5)
  expect levels[8..18] == [110, 110, 100, 95, 90, 85, 80, 140, 100, 95]
}
