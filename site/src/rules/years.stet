// What makes three years of records an exercise, and not just one year with two to spare.
import ./bank { Band, Bank, Record, dead_count, season_weeks }
import ./habit { june_starts }
import ./site { Order, Plan, Site, order_count }
import ./species { Species }
import ./traps { gets_widest_ground_wrong }

// Whether each year, if it's read alone, gets this species' widest ground wrong.
pub fn no_year_is_enough(bank: Bank, species: Species) -> Bool {
  claim every year in 0..bank.rivers.size {
    if result {
      bank.only(year).widest_living_ground(species) is some(widest)
        and dead_count(bank, species, widest) >= 2
    }
  }

  claim every year in 0..bank.rivers.size {
    every band: Band {
      if result and Order.to_fill(species).is_met(bank.only(year), band) {
        not bank.holds(species, band)
      }
    }
  }

  every year in 0..bank.year_count() { gets_widest_ground_wrong(bank.only(year), bank, species) }
}

pub fn needs_every_year(site: Site) -> Bool {
  // No plan that holds would also hold if any one of the years were the whole record.
  claim every plan: Plan {
    every year in 0..site.bank.rivers.size {
      if result and site.accepts(plan) {
        any slot in 0..order_count {
          not site.orders[slot].is_met(site.bank.only(year), plan[slot])
        }
      }
    }
  }

  site.orders.any(order => order.fills_ground and no_year_is_enough(site.bank, order.species))
}

// Whether the highest four weeks in a row start after May, or the lowest four end before June. A
// tie with four weeks at the usual time doesn't count.
pub fn has_new_shape(river: Record) -> Bool {
  last_start = season_weeks - 4
  floods_late = any late in june_starts..=last_start {
    every early in 0..june_starts { four_weeks(river, late) > four_weeks(river, early) }
  }

  dries_early = any early in 0..=june_starts - 4 {
    every late in june_starts - 3..=last_start {
      four_weeks(river, early) < four_weeks(river, late)
    }
  }

  floods_late or dries_early
}

fn four_weeks(river: Record, start: Int) -> Int { river[start..start + 4].sum(level => Int(level)) }
