// Builds a site where a given habit fails, by trying random banks until one passes the checks.
import random { Rng }
import ./bank { Bank, Record }
import ./diagnosis { diagnose }
import ./habit { Habit }
import ./landscape { invent_bank }
import ./site { Order, Plan, Site, order_count }
import ./species { Species }
import ./traps {
  gets_widest_ground_wrong, has_a_safe_side, is_blamed_for_its_choice, needs_distrusted_ground,
  suits_a_saved_site,
}
import ./years { has_new_shape, needs_every_year, no_year_is_enough }

// A species is only ordered where it has this many spots to live on, so the answer is no needle.
const least_living_ground = 6
const widest_order = 10

// The same arguments always give the same site. `seen` has the river records that it must not have.
pub fn build_site(seed: Int, number: Int, habit: Habit, seen: [Record] = []) -> Site {
  claim every river in result.bank.rivers { not seen.has(river) }
  claim every later in 0..result.bank.rivers.size {
    every earlier in 0..later { result.bank.rivers[earlier] != result.bank.rivers[later] }
  }

  claim result.bank.rivers.size == if habit == :latest { 3 } else { 1 }
  claim if habit == :latest {
    needs_every_year(result) and result.bank.rivers.any(has_new_shape)
  }

  claim suits_a_saved_site(habit, result)
  claim not result.accepts(habitual_plan(habit, result))
  claim diagnose(result, habitual_plan(habit, result)) == habit

  // She can't earn the skill while keeping the habit, wherever she likes to put her bands.
  claim every plan: Plan {
    if result.accepts(plan) and not has_a_safe_side(habit) {
      any slot in 0..order_count {
        not habit.misread(result.bank).holds(result.orders[slot].species, plan[slot])
      }
    }
  }

  // One card asks for all of its widest ground, and the habit gets that ground wrong. So no plan
  // that holds would be right if the water were as she sees it, even if her habit has a safe side.
  claim result.orders.count(order => order.fills_ground) == 1
  claim every order in result.orders {
    if order.fills_ground {
      gets_widest_ground_wrong(habit.misread(result.bank), result.bank, order.species)
    }
  }

  claim every plan: Plan {
    if result.accepts(plan) {
      any slot in 0..order_count {
        not result.orders[slot].is_met(habit.misread(result.bank), plan[slot])
      }
    }
  }

  var rng = random.stream(seed, number)
  loop {
    site = propose_site(edit rng, habit) else continue
    prove any slot in 0..order_count { site.orders[slot].fills_ground }

    if is_unseen(site.bank, seen) and catches(site, habit) { return site }
  }
}

fn is_unseen(bank: Bank, seen: [Record]) -> Bool {
  every year, river in bank.rivers { not seen.has(river) and not bank.rivers[..year].has(river) }
}

fn catches(site: Site, habit: Habit) -> Bool {
  has_its_years(site, habit)
    and (has_a_safe_side(habit)
      or site.orders.any(order => needs_distrusted_ground(habit, site.bank, order)))
    and diagnose(site, habitual_plan(habit, site)) == habit
}

fn has_its_years(site: Site, habit: Habit) -> Bool {
  if habit != :latest { return not site.bank.has_three_years() }
  site.bank.has_three_years() and needs_every_year(site) and site.bank.rivers.any(has_new_shape)
}

// What someone with this habit would plant. Where she sees no room, she's taken to get it right.
pub fn habitual_plan(habit: Habit, site: Site) -> Plan {
  List.filled_by(
    order_count,
    slot => habit.choice(site.bank, site.orders[slot]) else site.answer[slot],
  )
}

fn propose_site(edit rng: Rng, habit: Habit) -> Site? {
  claim if result is some(site) {
    site.orders.count(order => order.fills_ground) == 1 and every order in site.orders {
      if order.fills_ground {
        gets_widest_ground_wrong(habit.misread(site.bank), site.bank, order.species)
      }
    }
  }

  bank = invent_bank(edit rng, habit)
  var possible = Species.all.filter_map(species => order_for(bank, species))
  prove every order in possible { not order.fills_ground }
  rng.shuffle(edit possible)

  // An order that the habit can't meet even by luck is taken before the others.
  possible.sort_by(order => not needs_distrusted_ground(habit, bank, order))
  prove every order in possible { not order.fills_ground }

  // Two orders are traps for the habit, one with a width and one with ground to fill. The third
  // belongs on another part of the bank.
  first = try possible.first_where(order => is_blamed_for_its_choice(habit, bank, order))
  second = try possible.first_where(
    order => order != first
      and Order.to_fill(order.species).is_fair(bank)
      and gets_widest_ground_wrong(habit.misread(bank), bank, order.species)
      and (habit != :latest or no_year_is_enough(bank, order.species))
  )
  other = try possible.first_where(
    order => are_apart(bank, order, first) and are_apart(bank, order, second)
  )

  var orders = [first, Order.to_fill(second.species), other]
  prove not first.fills_ground and not other.fills_ground
  rng.shuffle(edit orders)
  prove orders.count(order => order.fills_ground) == 1
  prove every order in orders {
    if order.fills_ground {
      gets_widest_ground_wrong(habit.misread(bank), bank, order.species)
    }
  }

  Site.of(invent_name(edit rng), bank, orders)
}

// An order fills about two thirds of the living ground, which leaves some room for error.
fn order_for(bank: Bank, species: Species) -> Order? {
  room = (try bank.widest_living_ground(species)).width()
  if room < least_living_ground { return none }
  Order { species, width: min(room * 2 / 3, widest_order) }
}

fn are_apart(bank: Bank, one: Order, other: Order) -> Bool {
  (some(a), some(b)) = (one.best_band(bank), other.best_band(bank)) else return false
  a.last < b.first or b.last < a.first
}

const name_starts: List<Text> = [
  "Alder", "Bittern", "Cooper’s", "Curlew", "Dipper", "Eel Trap", "Fuller’s", "Grebe", "Kingfisher",
  "Lapwing", "Mayfly", "Miller’s", "Moorhen", "Osier", "Plover", "Tanner’s", "Teal", "Vole",
]

const name_ends: List<Text> = ["Bank", "Bend", "Crossing", "Ford", "Landing", "Meadow", "Reach"]

fn invent_name(edit rng: Rng) -> Text {
  "{name_starts[rng.below(name_starts.size)]} {name_ends[rng.below(name_ends.size)]}"
}
