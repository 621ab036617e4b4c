import ../rules/samples { band, even_bank, three_year_bank }

test "a card counts each plant once, in order of year, drowned before dried out" {
  (dry_spring, both) = (three_year_bank().rivers[1], even_bank().rivers[0])
  bank = Bank { ..three_year_bank(), rivers: [dry_spring, both, both] }

  // Below 90 cm Snipebell drowns in year 1, and below 110 in year 2. Above 120 it dries out in
  // year 1.
  planted = band(29, 41)
  expect fate_text(bank, bank.losses(:snipebell, planted), planted.width())
    == "4 of 13 lived, 1 drowned in year 1, 1 dried out in year 1, 7 drowned in year 2"
}
