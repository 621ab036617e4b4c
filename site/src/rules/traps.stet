// The ways in which a site can catch a habit. The builder chooses sites by these, and a saved site
// is checked by two of them as it loads. None of them marks or diagnoses a plan.
import ./bank { Band, Bank, a_band_holds_just_on_living_ground, dead_count }
import ./habit { Habit, telling_losses }
import ./site { Order, Site }
import ./species { Species }

// Whether the band that the habit would choose for this order is one that it explains.
pub fn is_blamed_for_its_choice(habit: Habit, bank: Bank, order: Order) -> Bool {
  habit.choice(bank, order) is some(band) and habit.explains(bank, order, band)
}

// What a saved site has to show of its habit as it loads. That's less than a new site does, since
// at an older one, the plants that the habit loses may be just a band's first and last.
pub fn suits_a_saved_site(habit: Habit, site: Site) -> Bool {
  site.orders.any(order => {
    habit.choice(site.bank, order) is some(band)
      and habit.would_have_saved(site.bank, order.species, band)
  })
}

// Whether marking the widest stretch that the believed bank allows loses plants on the real one,
// whichever she picks if several are as wide. A saved three-year site is checked by this too.
pub fn gets_widest_ground_wrong(believed: Bank, bank: Bank, species: Species) -> Bool {
  spec stretches = believed.living_ground(species)
  claim if result {
    not stretches.is_empty() and every stretch in stretches {
      dead_count(bank, species, stretch) >= 2
        or any other in stretches { other.width() > stretch.width() }
    }
  }

  // Leaving its ends bare, as she may, doesn't save her.
  claim every band: Band {
    if result and Order.to_fill(species).is_met(believed, band) { not bank.holds(species, band) }
  }

  widest = believed.widest_living_ground(species) else return false
  believed.living_ground(species).all(
    stretch => stretch.width() < widest.width() or loses_more_than_its_ends(bank, species, stretch)
  )
}

// Whether the stretch loses two plants or more, and not just at its ends.
fn loses_more_than_its_ends(bank: Bank, species: Species, stretch: Band) -> Bool {
  claim if result { dead_count(bank, species, stretch) >= 2 }
  claim every band: Band {
    if result and band.first <= stretch.first + 1 and band.last >= stretch.last - 1 {
      not bank.holds(species, band)
    }
  }

  bank.losses(species, stretch).size >= telling_losses and bank.loses_between_ends(species, stretch)
}

// Whether the order can only be met on ground that this habit would never trust.
pub fn needs_distrusted_ground(habit: Habit, bank: Bank, order: Order) -> Bool {
  claim every band: Band {
    if result and order.is_met(bank, band) { not habit.misread(bank).holds(order.species, band) }
  }

  prove every band: Band {
    if order.is_met(bank, band) and habit.misread(bank).holds(order.species, band) {
      any real in bank.living_ground(order.species) {
        any trusted in habit.misread(bank).living_ground(order.species) {
          shared_spots(real, trusted) >= order.width
        }
      }
    }
  } by {
    a_band_holds_just_on_living_ground(bank, order.species, band)

    // The band lies inside a stretch of each bank, so those two stretches share all of it.
    a_band_holds_just_on_living_ground(habit.misread(bank), order.species, band)
  }

  believed = habit.misread(bank).living_ground(order.species)
  bank.living_ground(order.species)
    .all(real => believed.all(trusted => shared_spots(real, trusted) < order.width))
}

fn shared_spots(a: Band, b: Band) -> Int { max(min(a.last, b.last) - max(a.first, b.first) + 1, 0) }

// These only overlook some hard weeks, so they trust all of the living ground and more. Someone who
// keeps to the right side of what she trusts is safe, and only an order to fill ground can catch
// her.
pub fn has_a_safe_side(habit: Habit) -> Bool { habit is :spring | :drawdown | :latest }
