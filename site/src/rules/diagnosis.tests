import ./builder { build_site }
import ./samples {
  average_plan, band, flood_site, hollow_site, right_plan, spring_flood_plan, with_sedge_to_fill,
}

test "each habit is recognized from a plan that's typical of it" {
  site = flood_site()
  expect diagnose(site, average_plan) == Habit.average
  expect diagnose(site, spring_flood_plan) == Habit.spring
  expect diagnose(site, [band(26, 29), band(28, 33), band(37, 39)]) == Habit.drawdown
  expect diagnose(site, [band(47, 50), band(48, 53), band(50, 52)]) == Habit.peak
  expect diagnose(hollow_site(), [band(39, 42), band(22, 27), band(37, 44)]) == Habit.hollow
}

test "one lost plant is a slip, and not a habit" {
  expect diagnose(flood_site(), [band(21, 24), band(22, 27), band(36, 38)]) is none
}

test "a miss that no habit would make isn't pinned on one" {
  expect diagnose(flood_site(), [band(0, 3), band(22, 27), band(37, 39)]) is none
}

test "the habit that explains three bands is named over one that explains a single band" {
  (site, plan) = (flood_site(), average_plan)
  for slot, order in site.orders {
    expect Habit.average.explains(site.bank, order, plan[slot])
    expect Habit.spring.explains(site.bank, order, plan[slot]) == (slot == 2)
  }

  expect diagnose(site, plan) == Habit.average
}

test "no habit explains a band that falls short, and the other bands are still diagnosed" {
  site = with_sedge_to_fill(flood_site())
  expect diagnose(site, right_plan) is none
  expect diagnose(site, spring_flood_plan) == Habit.spring
}

test "at any site, bands that are half a meter too long at each end show no habit" (
  seed: u32,
  focus: Habit,
) {
  site = build_site(seed, 1, focus)
  plan = site.orders.map(order => {
    ground = site.bank.widest_living_ground(order.species) else panic("every site has an answer")
    band(max(ground.first - 1, 0), min(ground.last + 1, 59))
  })

  expect not site.accepts(plan) and diagnose(site, plan) is none
}
