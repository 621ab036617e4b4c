import ./samples { band, hollow_bank }

test "the worst flood can be in the hollow, above the band's lowest plant" {
  strain = worst_strain(hollow_bank(), :pewter_rush, band(21, 36), :flood)
  expect strain.line == 70 and strain.spell == Spell { start: 2, end: 22 }
}

test "the counts say that a band is safe just when it holds" (species: Species, planted: Band) {
  bank = hollow_bank()
  is_fatal = Stress.all.any(stress => worst_strain(bank, species, planted, stress).is_fatal())
  expect is_fatal != bank.holds(species, planted)
}
