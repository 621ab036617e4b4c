import ./samples { band, even_bank, hollow_bank, three_year_bank, three_year_hollow_bank }

test "the average and the peak" {
  expect average_level(even_bank().rivers[0]) == 70
  expect peak_level(even_bank().rivers[0]) == 140
}

test "each habit sees different living ground" {
  expect even_bank().living_ground(:snipebell) == [band(37, 40)]

  // From the average of 70 cm to 60 cm above it, which is as far as the roots reach.
  expect Habit.average.misread(even_bank()).living_ground(:snipebell) == [band(24, 43)]
  expect Habit.spring.misread(even_bank()).living_ground(:snipebell) == [band(20, 40)]
  expect Habit.peak.misread(even_bank()).living_ground(:snipebell) == [band(47, 59)]
  expect Habit.drawdown.misread(even_bank()).living_ground(:pewter_rush) == [band(20, 35)]
  expect Habit.hollow.misread(hollow_bank()).living_ground(:pewter_rush)
    == [band(20, 25), band(34, 47)]
}

test "a habit explains two lost plants but not one, and only if it would have saved them all" {
  // Snipebell lives on spots 37 to 40, and without the spring flood it would live from 20.
  snipebell = Order { species: :snipebell, width: 3 }
  expect not Habit.spring.explains(even_bank(), snipebell, band(36, 40))
  expect Habit.spring.explains(even_bank(), snipebell, band(35, 40))
  expect not Habit.spring.explains(even_bank(), snipebell, band(35, 41))
}

test "a habit misreads each year by that year's own figures" {
  believed = Habit.average.misread(three_year_hollow_bank())
  expect [0, 1, 2].map(year => believed.water_at(0, year)[0]) == [68, 63, 68]
  expect [0, 1, 2].map(year => believed.water_at(44, year)[0]) == [71, 73, 76]
}

test "trusting the latest year sees only year 3, and is no mistake where there's only one" {
  expect Habit.latest.misread(three_year_bank()).living_ground(:ferry_sedge) == [band(20, 40)]
  expect Habit.latest.misread(three_year_hollow_bank()).water_at(44, 0)[11] == 100
  expect Habit.latest.misread(hollow_bank()) == hollow_bank()
}

test "a habit explains a band's two ends only if nothing lives between them, or more is lost" {
  // Ferry Sedge lives on spots 27 to 35, and by year 3 alone it would live on 20 to 40.
  sedge = Order.to_fill(:ferry_sedge)
  expect not Habit.latest.explains(three_year_bank(), sedge, band(26, 36))
  for planted in [band(25, 36), band(26, 37), band(25, 26), band(24, 26)] {
    expect Habit.latest.explains(three_year_bank(), sedge, planted)
  }

  // It drowns in these two dips, and lives on the one spot between them.
  var bank = three_year_bank()
  for spot in [28, 30] { bank.ground[spot] = 75 }
  expect not Habit.latest.explains(bank, sedge, band(28, 30))
  expect Habit.latest.explains(bank, sedge, band(26, 30))
}
