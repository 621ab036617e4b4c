import ../rules/samples { hollow_bank }

// June starts at x = 205 and July at 257, and the season ends at 426.
test "each habit's own part of the record is picked out" {
  bank = hollow_bank()
  expect highlighted(bank, :average) == "M36 247 H426"
  expect highlighted(bank, :spring).starts_with("M36 ")
    and highlighted(bank, :spring).ends_with("H205")
  expect highlighted(bank, :drawdown).starts_with("M257 ")
  expect highlighted(bank, :peak) == "M231 142 V142 H244"
  expect highlighted(bank, :hollow).ends_with("V254.5 H426")
}
