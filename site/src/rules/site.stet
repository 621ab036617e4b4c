// One exercise: a bank, and the plants that have to go on it.
import json { Json }
import ./bank { Band, Bank, spot_count, survives }
import ./species { Species }

pub const order_count = 3

// An order's place in its site's list, which also gives it its color and its lane.
pub type Slot = Int where 0 <= it < order_count
pub type Width = Int where 1 <= it <= spot_count

// A band for all of the widest ground can be drawn this narrow, which gives no length away.
const narrowest_filling_band = 2

// The ground to fill has at least this many spots, and this many more than any other stretch.
const least_ground_to_fill = 6
const least_lead = 2

// How many spots of it may be left bare at each end.
const bare_allowed = 1

// A species, and the least number of spots that its band has to cover. With `fills_ground`, the
// card asks for all of the species' widest ground in place of a width.
pub data Order { species: Species, width: Width, fills_ground: Bool = false }

pub fn Order.to_fill(species: Species) -> Order {
  Order { species, width: narrowest_filling_band, fills_ground: true }
}

// A band for each order.
pub type Plan = List<Band> where it.size == order_count

pub fn Order.is_met(self, bank: Bank, band: Band) -> Bool {
  band.width() >= @width and bank.holds(@species, band) and @ground_left_bare(bank, band) is none
}

// The ground that the band should have filled, if all of its plants live but it falls short.
pub fn Order.ground_left_bare(self, bank: Bank, band: Band) -> Band? {
  claim (result is not none)
    == (@fills_ground and bank.holds(@species, band) and not fills(bank, @species, band))
  claim if result is not none { result == bank.widest_living_ground(@species) }

  if not @fills_ground or not bank.holds(@species, band) { return none }
  ground = try bank.widest_living_ground(@species)
  gaps = [band.first - ground.first, ground.last - band.last]
  if gaps.all(gap => 0 <= gap <= bare_allowed) { none } else { ground }
}

// The band lies in the widest stretch, and leaves out at most half a meter at each end.
spec fn fills(bank: Bank, species: Species, band: Band) -> Bool {
  bank.widest_living_ground(species) is some(ground)
    and (band.first == ground.first or band.first == ground.first + 1)
    and (band.last == ground.last or band.last == ground.last - 1)
}

// She's only asked to fill a stretch that's plainly the widest.
pub fn Order.is_fair(self, bank: Bank) -> Bool {
  claim if result and @fills_ground {
    @width == 2
      and bank.widest_living_ground(@species) is some(ground)
      and ground.width() >= 6
      and every other in bank.living_ground(@species) {
        other == ground or other.width() <= ground.width() - 2
      }
  }

  if not @fills_ground { return true }
  ground = bank.widest_living_ground(@species) else return false
  @width == narrowest_filling_band
    and ground.width() >= least_ground_to_fill
    and bank.living_ground(@species)
      .all(other => other == ground or other.width() + least_lead <= ground.width())
}

// A site carries a plan that works, so one that has no answer can't be made or loaded.
pub type Site {
  pub readonly name: Text,
  pub readonly bank: Bank,
  pub readonly orders: List<Order>,
  pub readonly answer: Plan,
}
  claim @orders.size == order_count
  claim every slot in 0..order_count { @orders[slot].is_met(@bank, @answer[slot]) }
  claim every order in @orders { order.is_fair(@bank) }

pub Site is Json

// This is none unless the bank has room for every order, and each is fair.
pub fn Site.of(name: Str, bank: Bank, orders: [Order]) -> Site? {
  require orders.size == order_count
  claim if result is some(site) { site.bank == bank and site.orders == orders }

  if not orders.all(order => order.is_fair(bank)) { return none }
  answer = try Plan.of(orders.filter_map(order => order.best_band(bank)))
  if not every slot in 0..order_count { orders[slot].is_met(bank, answer[slot]) } { return none }
  Site { name, bank, orders, answer }
}

pub fn Site.accepts(self, plan: Plan) -> Bool {
  claim result == every slot in 0..order_count {
    plan[slot].last - plan[slot].first + 1 >= @orders[slot].width
      and every spot in plan[slot].first..=plan[slot].last {
        survives(@bank, @orders[slot].species, spot)
      }
      and if @orders[slot].fills_ground { fills(@bank, @orders[slot].species, plan[slot]) }
  }

  every slot in 0..order_count { @orders[slot].is_met(@bank, plan[slot]) }
}

pub fn Site.first_miss(self, plan: Plan) -> Slot? {
  claim (result is none) == @accepts(plan)
  claim if result is some(slot) { not @orders[slot].is_met(@bank, plan[slot]) }
  claim every slot in 0..(result else order_count) { @orders[slot].is_met(@bank, plan[slot]) }

  for slot in 0..order_count {
    if not @orders[slot].is_met(@bank, plan[slot]) { return slot }
  }

  none
}

pub proof fn every_site_has_a_workable_answer(site: Site) { claim site.accepts(site.answer) }

// The middle of the widest living ground, or all of it for an order to fill it, if that has room.
pub fn Order.best_band(self, bank: Bank) -> Band? {
  ground = try bank.widest_living_ground(@species)
  if ground.width() < @width { return none }
  if @fills_ground { return ground }
  first = ground.first + (ground.width() - @width) / 2
  Band { first, last: first + @width - 1 }
}
