import ./samples { band, record, three_year_bank, three_year_site }

test "each year alone allows more ground than all three do" {
  alone = [0, 1, 2].map(year => three_year_bank().only(year).living_ground(:ferry_sedge))
  expect alone == [[band(27, 40)], [band(20, 35)], [band(20, 40)]]
  expect needs_every_year(three_year_site())
}

test "one year is enough for a plant whose two edges it sets" {
  // Year 2 has Pewter Rush's worst drought, and no year's flood is longer than it can stand.
  expect not no_year_is_enough(three_year_bank(), :pewter_rush)
}

test "one year is enough if it's wrong only at the two ends, which she may leave bare" {
  // The first year allows spots 20 to 40, and the others take one from each end.
  rivers = [record([(30, 60)]), record([(30, 63)]), record([(27, 60), (3, 57)])]
  bank = Bank { ..three_year_bank(), rivers }
  expect bank.living_ground(:ferry_sedge) == [band(21, 39)]
  expect not gets_widest_ground_wrong(bank.only(0), bank, :ferry_sedge)
}

// The river is at 60 but for two spells of four weeks, which start in these weeks, counting from 1.
fn is_new_with(flood: Int, low: Int, flood_level: Int) -> Bool {
  has_new_shape(List.filled_by(season_weeks, week => {
    if flood <= week + 1 < flood + 4 {
      flood_level
    } else if low <= week + 1 < low + 4 {
      30
    } else {
      60
    }
  }))
}

// June starts in week 14.
test is_new_with {
  3, 23, 100  => false
  13, 23, 100 => false
  14, 23, 100 => true
  27, 23, 100 => true
  1, 10, 100  => true
  1, 11, 100  => false
  14, 23, 60  => false
}
