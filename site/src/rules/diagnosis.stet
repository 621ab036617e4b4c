// Works out which habit is behind a plan's misses.
import ./bank { Band, spot_count }
import ./habit { Habit }
import ./site { Plan, Site, order_count }

// The habit that explains the most missed bands, or none if no habit explains any.
pub fn diagnose(site: Site, plan: Plan) -> Habit? {
  claim (result is none) == every habit: Habit { bands_explained(habit, site, plan) == 0 }
  claim if result is some(named) {
    bands_explained(named, site, plan) > 0 and every other: Habit {
      bands_explained(other, site, plan) <= bands_explained(named, site, plan)
    }
  }

  // Nobody is blamed for a plan that worked or only left ground bare, or for forgetting a hollow
  // or earlier years that aren't there.
  claim if site.accepts(plan) { result is none }
  claim if every slot in 0..order_count { site.bank.holds(site.orders[slot].species, plan[slot]) } {
    result is none
  }

  claim if site.bank.hollow is none { result != Habit.hollow }
  claim if site.bank.rivers.size == 1 { result != Habit.latest }

  suspects = Habit.all.filter(habit => is_suspect(habit, site, plan))
  suspects.max_by(habit => evidence(habit, site, plan))
}

// Whether another habit explains as many of the plan's bands as this one does.
pub fn has_rival(habit: Habit, site: Site, plan: Plan) -> Bool {
  claim result == any other: Habit {
    other != habit and bands_explained(other, site, plan) >= bands_explained(habit, site, plan)
  }

  explained = evidence(habit, site, plan).misses_explained
  Habit.all.any(
    other => other != habit and evidence(other, site, plan).misses_explained >= explained
  )
}

pub spec fn bands_explained(habit: Habit, site: Site, plan: Plan) -> Int {
  range_list(0, order_count).count(slot => habit.explains(site.bank, site.orders[slot], plan[slot]))
}

fn is_suspect(habit: Habit, site: Site, plan: Plan) -> Bool {
  claim result == (bands_explained(habit, site, plan) > 0)

  any slot in 0..order_count { habit.explains(site.bank, site.orders[slot], plan[slot]) }
}

// Two habits can excuse the same miss, so the rest of the plan decides between them. The fields are
// compared in order.
data Evidence { misses_explained: Int = 0, bands_allowed: Int = 0, closeness: Int = 0 }
Evidence is Ordered

fn evidence(habit: Habit, site: Site, plan: Plan) -> Evidence {
  claim result.misses_explained == bands_explained(habit, site, plan)

  believed = habit.misread(site.bank)
  var found = Evidence {}
  for slot, order in site.orders {
    band = plan[slot]
    if habit.explains(site.bank, order, band) { found.misses_explained += 1 }
    if believed.holds(order.species, band) { found.bands_allowed += 1 }
    found.closeness -= order.best_band(believed).map(choice => distance(choice, band))
      else spot_count
  }

  found
}

// The number of spots between the middles of two bands.
fn distance(a: Band, b: Band) -> Int { (a.first + a.last - b.first - b.last).abs() / 2 }
