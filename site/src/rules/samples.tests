// Banks that are simple enough to work out by hand, for the other tests to share.
import ./bank { Band, Bank, Height, Hollow, Record, spot_count }
import ./site { Order, Site }

pub fn band(first: Int, last: Int) -> Band { Band { first, last } }

// Builds a record from pairs of a number of weeks and their level.
fn record(steps: [(Size, Height)]) -> Record {
  steps.flat_map(((weeks, level)) => List.filled(weeks, level))
}

// The ground rises 3 cm a spot from 0. The river has a spring flood of eight weeks at 110, a storm
// of one week at 140, and six weeks at 30 in late summer. Its average is 70.
pub fn even_bank() -> Bank {
  Bank {
    ground: List.filled_by(spot_count, spot => Height(spot * 3)),
    river: record([(2, 60), (8, 110), (5, 60), (1, 140), (6, 60), (6, 30), (2, 60)]),
  }
}

// The same, but spots 34 to 47 are a hollow with a floor at 70, which is under water for 20 weeks.
pub fn hollow_bank() -> Bank {
  var bank = even_bank()
  for spot in 34..=47 { bank.ground[spot] = 70 }
  bank.hollow = Hollow {
    extent: band(34, 47),
    levels: record([(2, 60), (8, 110), (5, 95), (1, 140), (6, 90), (8, 65)]),
  }

  bank
}

// On either bank, Pewter Rush lives on spots 20 to 25, and Ferry Sedge on 20 to 30.
fn site_with(bank: Bank, last: Order) -> Site {
  orders = [
    Order { species: :pewter_rush, width: 4 },
    Order { species: :ferry_sedge, width: 6 },
    last,
  ]
  Site.of("Sample Bank", bank, orders) else panic("the sample has no answer")
}

// Snipebell lives on spots 37 to 40.
pub fn flood_site() -> Site {
  site_with(even_bank(), Order { species: :snipebell, width: 3 })
}

// Ottertongue lives only in the hollow.
pub fn hollow_site() -> Site {
  site_with(hollow_bank(), Order { species: :ottertongue, width: 8 })
}

// Spots 50 to 52 dip to 66 cm but drain with the river, so the rush and the sedge live there too.
pub fn dipped_site() -> Site {
  var bank = even_bank()
  for spot in 50..=52 { bank.ground[spot] = 66 }
  site_with(bank, Order { species: :snipebell, width: 3 })
}

// The same site, with Ferry Sedge asked for all of its widest ground.
pub fn with_sedge_to_fill(site: Site) -> Site {
  orders = [site.orders[0], Order.to_fill(:ferry_sedge), site.orders[2]]
  Site.of(site.name, site.bank, orders) else panic("the sample has no answer")
}
