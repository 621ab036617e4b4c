import ./samples { band, hollow_bank, three_year_bank, three_year_hollow_bank }

test "the worst flood can be in the hollow, above the band's lowest plant" {
  strain = worst_strain(hollow_bank(), :pewter_rush, band(21, 36), :flood)
  expect strain.line == 70 and strain.spell == Spell { start: 2, end: 22 }
}

test "the counts say that a band is safe just when it holds" (species: Species, planted: Band) {
  bank = each(hollow_bank(), three_year_hollow_bank())
  is_fatal = Stress.all.any(stress => worst_strain(bank, species, planted, stress).is_fatal())
  expect is_fatal != bank.holds(species, planted)
}

test "the worst spell is from any year, and from the earliest on a tie" {
  (sedge, stress, year, weeks) = each(
    (band(20, 40), Stress.flood, 0, 12),
    (band(20, 40), Stress.drought, 1, 6),
    (band(27, 35), Stress.flood, 1, 6),
    (band(30, 35), Stress.flood, 2, 6),
  )

  strain = worst_strain(three_year_bank(), :ferry_sedge, sedge, stress)
  expect strain.year == year and strain.spell.weeks() == weeks
}
