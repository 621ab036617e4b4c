import ./habit { average_level }
import ./landscape { reading_step }
import ./samples { band }

test "a site has room to spare for three species, and no ties to judge by eye" {
  habit = each(Habit.all)
  for number in 1..=8 {
    site = build_site(7, number, habit)
    expect site.accepts(site.answer) and not site.accepts(habitual_plan(habit, site))
    expect Set.of(site.orders.map(order => order.species)).size == 3
    expect site.bank.ground.all(height => height % reading_step != 0)
    expect site.bank.rivers.all(river => river.all(level => level % reading_step == 0))
    for order in site.orders {
      expect order.species.root_cm % reading_step == 0
      expect site.bank.living_ground(order.species).any(room => room.width() >= order.width + 2)
    }
  }
}

test "one card asks for all of its widest ground, and it can be any of the three" {
  habit = each(Habit.all)
  var slots = Set<Int>()
  for number in 1..=12 {
    site = build_site(7, number, habit)
    expect site.orders.count(order => order.fills_ground) == 1
    for slot, order in site.orders {
      if not order.fills_ground { continue }
      slots.add(slot)
      expect site.bank.losses(order.species, habitual_plan(habit, site)[slot]).size >= 2
    }
  }

  expect slots.size == 3
}

// She finds the safe edge, and goes as far as her habit allows, give or take half a meter.
test "no band that would fill the ground as the habit sees it holds" {
  // The second seed first proposes a stretch that loses just its two ends to the summer low.
  (seed, habit) = (each(7, 655361), each(Habit.spring, :drawdown))
  site = build_site(seed, 1, habit)
  order = site.orders.first_where(it => it.fills_ground) else panic("one card asks for it")
  trusted = habit.choice(site.bank, order) else panic("the habit trusts some ground")
  for (near, far) in [(0, 0), (0, 1), (1, 0), (1, 1)] {
    expect not order.is_met(site.bank, band(trusted.first + near, trusted.last - far))
  }
}

test "any seed gives a site whose hollow can be drawn and read" (
  seed: Int,
  number: Size,
  habit: Habit,
) {
  bank = build_site(seed, number, habit).bank
  expect habit != :hollow or bank.hollow is not none
  if bank.hollow is some(hollow) {
    // The cross section draws the river's water on both sides of a hollow.
    expect 0 < hollow.extent.first and hollow.extent.last < 59
    for levels in hollow.levels {
      expect levels.all(level => level % reading_step == 0 and not bank.ground.has(level))
    }
  }
}

test "each number gives a new bank, and the same one every time" {
  expect build_site(7, 1, :spring) == build_site(7, 1, :spring)
  expect build_site(7, 1, :spring).bank != build_site(7, 2, :spring).bank
  expect build_site(7, 1, :spring).bank != build_site(8, 1, :spring).bank
}

test "a season that she has seen is passed over, even if the dice give it again" {
  first = build_site(7, 1, :spring).bank.rivers[0]
  second = build_site(7, 1, :spring, seen: [first]).bank.rivers[0]
  third = build_site(7, 1, :spring, seen: [first, second]).bank.rivers[0]
  expect Set.of([first, second, third]).size == 3
}

test "a three-year site is passed over if she has seen any one of its years" {
  seen = build_site(7, 1, :latest).bank.rivers[each(0..3)]
  expect not build_site(7, 1, :latest, seen: [seen]).bank.rivers.has(seen)
}

test "at a three-year site, the ground that any one year allows loses two plants or more" (
  seed: u32,
) {
  site = build_site(seed, 1, :latest)
  order = site.orders.first_where(it => it.fills_ground) else panic("one card asks for it")
  expect site.bank.rivers.size == 3 and Set.of(site.bank.rivers).size == 3
  for year in 0..3 {
    trusted = site.bank.only(year).widest_living_ground(order.species) else panic("it lives there")
    expect site.bank.losses(order.species, trusted).size >= 2
  }
}

test "each year is the wettest at a fifth of the sites or more, and likewise the driest" {
  averages =
    List.filled_by(200, seed => build_site(seed, 1, :latest).bank.rivers.map(average_level))
  for year in 0..3 {
    expect averages.count(site => site.count(other => other >= site[year]) == 1) >= 40
    expect averages.count(site => site.count(other => other <= site[year]) == 1) >= 40
  }
}

// Nothing proves that the search ends, so this shows that it never has far to go.
test "at least a tenth of the tries make a site, for every habit" {
  habit = each(Habit.all)
  var rng = random.new(1), made = 0
  for _ in 0..100 {
    site = propose_site(edit rng, habit) else continue
    if catches(site, habit) { made += 1 }
  }

  expect made >= 10
}

test "a habit is recognized even at sites that were built against another" {
  (habit, focus) = (each(Habit.all), each(Habit.all))
  for number in 1..=6 {
    site = build_site(11, number, focus)

    // Where the habit sees no room, the plan has a right band, which is fair evidence against it.
    is_all_habit = site.orders.all(order => habit.choice(site.bank, order) is not none)
    if is_all_habit and suits_a_saved_site(habit, site) {
      expect diagnose(site, habitual_plan(habit, site)) == habit
    }
  }
}
