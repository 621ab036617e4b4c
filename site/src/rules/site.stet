// One exercise: a bank, and the plants that have to go on it.
import json { Json }
import ./bank { Band, Bank, spot_count, survives }
import ./species { Species }

pub const order_count = 3

// An order's place in its site's list, which also gives it its color and its lane.
pub type Slot = Int where 0 <= it < order_count
pub type Width = Int where 1 <= it <= spot_count

// A species, and the least number of spots that its band has to cover.
pub data Order { species: Species, width: Width }

// A band for each order.
pub type Plan = List<Band> where it.size == order_count

pub fn Order.is_met(self, bank: Bank, band: Band) -> Bool {
  band.width() >= @width and bank.holds(@species, band)
}

// A site carries a plan that works, so one that has no answer can't be made or loaded.
pub type Site {
  pub readonly name: Text,
  pub readonly bank: Bank,
  pub readonly orders: List<Order>,
  pub readonly answer: Plan,
}
  claim @orders.size == order_count
  claim every slot in 0..order_count { @orders[slot].is_met(@bank, @answer[slot]) }

pub Site is Json

// This is none unless the bank has room for every order.
pub fn Site.of(name: Str, bank: Bank, orders: [Order]) -> Site? {
  require orders.size == order_count

  answer = try Plan.of(orders.filter_map(order => order.best_band(bank)))
  if not every slot in 0..order_count { orders[slot].is_met(bank, answer[slot]) } { return none }
  Site { name, bank, orders, answer }
}

pub fn Site.accepts(self, plan: Plan) -> Bool {
  claim result == every slot in 0..order_count {
    plan[slot].last - plan[slot].first + 1 >= @orders[slot].width
      and every spot in plan[slot].first..=plan[slot].last {
        survives(@bank, @orders[slot].species, spot)
      }
  }

  every slot in 0..order_count { @orders[slot].is_met(@bank, plan[slot]) }
}

pub fn Site.first_miss(self, plan: Plan) -> Slot? {
  claim (result is none) == @accepts(plan)
  claim if result is some(slot) { not @orders[slot].is_met(@bank, plan[slot]) }
  claim every slot in 0..(result else order_count) { @orders[slot].is_met(@bank, plan[slot]) }

  for slot in 0..order_count {
    if not @orders[slot].is_met(@bank, plan[slot]) { return slot }
  }

  none
}

pub proof fn every_site_has_a_workable_answer(site: Site) { claim site.accepts(site.answer) }

// The middle of the widest living ground, if that has room for the order.
pub fn Order.best_band(self, bank: Bank) -> Band? {
  ground = try bank.widest_living_ground(@species)
  if ground.width() < @width { return none }
  first = ground.first + (ground.width() - @width) / 2
  Band { first, last: first + @width - 1 }
}
