import ../rules/samples { hollow_bank, three_year_bank }

// June starts at x = 205 and July at 257, and the season ends at 426.
test "each habit's own part of the record is picked out" {
  bank = hollow_bank()
  expect highlighted(bank, 0, :average) == "M36 247 H426"
  expect highlighted(bank, 0, :spring).starts_with("M36 ")
    and highlighted(bank, 0, :spring).ends_with("H205")
  expect highlighted(bank, 0, :drawdown).starts_with("M257 ")
  expect highlighted(bank, 0, :peak) == "M231 142 V142 H244"
  expect highlighted(bank, 0, :hollow).ends_with("V254.5 H426")
}

test "each year is picked out by its own figures, and the latest isn't among those overlooked" {
  bank = three_year_bank()
  expect highlighted(bank, 1, :average) == "M36 257.5 H426"
  expect [0, 1, 2].map(year => highlighted(bank, year, :latest))
    == [steps(bank.rivers[0]), steps(bank.rivers[1]), ""]
}
