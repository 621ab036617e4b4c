import ./samples { band, even_bank, hollow_bank, three_year_bank, three_year_hollow_bank }

test "a plant drowns in the week after its limit" {
  // The flood starts in week 2, and Snipebell stands four weeks of it.
  expect even_bank().loss(:snipebell, 36) == Loss { cause: :flood, year: 0, week: 6 }
  expect even_bank().loss(:snipebell, 37) is none
}

test "a plant dries out once the water has been below its roots for too long" {
  // Pewter Rush reaches down 45 cm, so from 78 cm it misses the low water of week 22 onward.
  expect even_bank().loss(:pewter_rush, 26) == Loss { cause: :drought, year: 0, week: 25 }
}

test "water that is level with the ground or the root tips does no harm" {
  expect even_bank().living_ground(:pewter_rush) == [band(20, 25)]
}

test "a plant that meets both stresses is lost to the earlier" {
  expect even_bank().loss(:tinker_sedge, 36) == Loss { cause: :flood, year: 0, week: 8 }
}

test "one lost plant at either end fails a band" {
  expect even_bank().holds(:pewter_rush, band(20, 25))
  expect not even_bank().holds(:pewter_rush, band(19, 25))
  expect not even_bank().holds(:pewter_rush, band(20, 26))
}

test "ground in a hollow follows the hollow's record" {
  expect hollow_bank().living_ground(:pewter_rush) == [band(20, 25)]
  expect hollow_bank().living_ground(:ottertongue) == [band(34, 47)]
  expect even_bank().widest_living_ground(:ottertongue) is none
}

test "plants are lost from the week that they die, and stay lost" {
  // Snipebell drowns on spot 36 in week 6, and lives from spot 37.
  expect even_bank().lost_by(:snipebell, band(36, 38), 0, 5).is_empty()
  expect even_bank().lost_by(:snipebell, band(36, 38), 0, each(6, 29)) == [36]
}

test "a plant can be lost in the very last week" {
  river: Record = List.filled_by(season_weeks, week => Height(if week < 25 { 60 } else { 100 }))
  bank = Bank { ..even_bank(), rivers: [river] }
  expect bank.lost_by(:snipebell, band(33, 34), 0, 28).is_empty()
  expect bank.lost_by(:snipebell, band(33, 34), 0, 29) == [33]
  expect bank.living_ground(:snipebell) == [band(34, 40)]
}

test "living ground is where a plant survives all three years" {
  expect three_year_bank().living_ground(:pewter_rush) == [band(20, 30)]
  expect three_year_bank().living_ground(:ferry_sedge) == [band(27, 35)]
  expect three_year_bank().living_ground(:snipebell) == [band(34, 40)]
}

test "winter ends a flood" {
  // At 81 cm it's under water for the last six weeks of one year and the first six of the next.
  expect three_year_bank().loss(:ferry_sedge, 27) is none
}

test "a plant is lost to the first year that kills it, and stays lost" {
  // At 87 cm Snipebell would drown in either of the last two years, and at 90 only in the last.
  bank = three_year_bank()
  expect bank.loss(:snipebell, 29) == Loss { cause: :flood, year: 1, week: 28 }
  expect bank.loss(:snipebell, 30) == Loss { cause: :flood, year: 2, week: 4 }
  expect bank.lost_by(:snipebell, band(29, 30), 1, 27).is_empty()
  expect bank.lost_by(:snipebell, band(29, 30), 2, 0) == [29]
}

test "a hollow has its own record for each year" {
  expect three_year_hollow_bank().loss(:ferry_sedge, 44)
    == Loss { cause: :flood, year: 0, week: 29 }
  expect three_year_hollow_bank().loss(:pewter_rush, 44)
    == Loss { cause: :flood, year: 1, week: 29 }
}
