// Banks that are simple enough to work out by hand, for the other tests to share.
import ./bank { Band, Bank, Height, Hollow, Record, spot_count }
import ./site { Order, Plan, Site }

pub fn band(first: Int, last: Int) -> Band { Band { first, last } }

// Builds a record from pairs of a number of weeks and their level.
pub fn record(steps: [(Size, Height)]) -> Record {
  steps.flat_map(((weeks, level)) => List.filled(weeks, level))
}

// The ground rises 3 cm a spot from 0. The river has a spring flood of eight weeks at 110, a storm
// of one week at 140, and six weeks at 30 in late summer. Its average is 70.
pub fn even_bank() -> Bank {
  Bank {
    ground: List.filled_by(spot_count, spot => Height(spot * 3)),
    rivers: [record([(2, 60), (8, 110), (5, 60), (1, 140), (6, 60), (6, 30), (2, 60)])],
  }
}

// The same, but spots 34 to 47 are a hollow with a floor at 70, which is under water for 20 weeks.
pub fn hollow_bank() -> Bank {
  var bank = even_bank()
  for spot in 34..=47 { bank.ground[spot] = 70 }
  bank.hollow = Hollow {
    extent: band(34, 47),
    levels: [record([(2, 60), (8, 110), (5, 95), (1, 140), (6, 90), (8, 65)])],
  }

  bank
}

// On either bank, Pewter Rush lives on spots 20 to 25, and Ferry Sedge on 20 to 30.
fn site_with(bank: Bank, last: Order) -> Site {
  orders = [
    Order { species: :pewter_rush, width: 4 },
    Order { species: :ferry_sedge, width: 6 },
    last,
  ]
  Site.of("Sample Bank", bank, orders) else panic("the sample has no answer")
}

// Snipebell lives on spots 37 to 40.
pub fn flood_site() -> Site {
  site_with(even_bank(), Order { species: :snipebell, width: 3 })
}

// The next five are plans for that site. Every band of this one holds.
pub const right_plan: Plan = [band(21, 24), band(22, 27), band(37, 39)]

// The average explains all three of these bands, and the spring flood explains the last.
pub const average_plan: Plan = [band(29, 32), band(31, 36), band(32, 34)]

// Only the Snipebell is wrong, and it drowns in the spring flood.
pub const spring_flood_plan: Plan = [band(21, 24), band(22, 27), band(29, 31)]

// All of the Pewter Rush dries out, which the average and the summer low both explain.
pub const doubtful_plan: Plan = [band(26, 29), band(20, 30), band(37, 39)]

// Two rushes are too high, and dry out in week 26. All of the Snipebell drowns in week 7.
pub const mixed_plan: Plan = [band(22, 27), band(22, 27), band(29, 31)]

// Ottertongue lives only in the hollow.
pub fn hollow_site() -> Site {
  site_with(hollow_bank(), Order { species: :ottertongue, width: 8 })
}

// Spots 50 to 52 dip to 66 cm but drain with the river, so the rush and the sedge live there too.
pub fn dipped_site() -> Site {
  var bank = even_bank()
  for spot in 50..=52 { bank.ground[spot] = 66 }
  site_with(bank, Order { species: :snipebell, width: 3 })
}

// The same site, with Ferry Sedge asked for all of its widest ground.
pub fn with_sedge_to_fill(site: Site) -> Site {
  orders = [site.orders[0], Order.to_fill(:ferry_sedge), site.orders[2]]
  Site.of(site.name, site.bank, orders) else panic("the sample has no answer")
}

// The even bank's ground, with a long summer flood, then a dry spring and an autumn flood, and then
// a short spring flood. The averages are 68, 63 and 68.
pub fn three_year_bank() -> Bank {
  Bank {
    ground: even_bank().ground,
    rivers: [
      record([(14, 60), (12, 80), (4, 60)]),
      record([(6, 45), (18, 60), (6, 90)]),
      record([(6, 100), (24, 60)]),
    ],
  }
}

// The same, but spots 44 to 49 are a hollow with a floor at 70. It's under water for 11, 13 and 12
// weeks, and averages 71, 73 and 76.
pub fn three_year_hollow_bank() -> Bank {
  var bank = three_year_bank()
  for spot in 44..=49 { bank.ground[spot] = 70 }
  levels = [
    record([(19, 60), (11, 90)]),
    record([(17, 60), (13, 90)]),
    record([(12, 100), (18, 60)]),
  ]
  Bank { ..bank, hollow: Hollow { extent: band(44, 49), levels } }
}

// Pewter Rush lives on spots 20 to 30, Ferry Sedge on 27 to 35, and Snipebell on 34 to 40.
pub fn three_year_site(bank: Bank = three_year_bank()) -> Site {
  orders = [
    Order { species: :pewter_rush, width: 4 },
    Order.to_fill(:ferry_sedge),
    Order { species: :snipebell, width: 3 },
  ]
  Site.of("Sample Bank", bank, orders) else panic("the sample has no answer")
}

// A plan for that site, which holds unless another band is given.
pub fn three_year_plan(sedge: Band = band(27, 35), snipebell: Band = band(37, 39)) -> Plan {
  [band(21, 24), sedge, snipebell]
}
