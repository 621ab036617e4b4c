// A bank with its seasons of water, and what becomes of a plant on it. The page draws this same
// value that the marking reads.
import json { Json }
import ./species { Species }
import ./spell { fatal_week }

// There's a reading for each week from March to September.
pub const season_weeks = 30

// A spot is half a meter of bank, with room for one plant of each species. Spot 0 is in the river.
pub const spot_count = 60

pub const gauge_top = 200

// Centimeters on the gauge, for the ground and the water alike.
pub type Height = Int where 0 <= it <= gauge_top
pub type Spot = Int where 0 <= it < spot_count
pub type Record = List<Height> where it.size == season_weeks

// A record for each year, from the earliest, which is year 0 here and "year 1" on the page.
pub type Records = List<Record> where it.size == 1 or it.size == 3
pub type Profile = List<Height> where it.size == spot_count

pub data Band { first: Spot, last: Spot } where first <= last

pub fn Band.width(self) -> Int { @last - @first + 1 }
pub fn Band.has(self, spot: Int) -> Bool { @first <= spot <= @last }

pub fn Band.spots(self) -> List<Spot> {
  claim result.size == @last - @first + 1
  claim every i, spot in result { spot == @first + i }
  claim every spot in 0..spot_count { result.has(spot) == (@first <= spot <= @last) }

  List.filled_by(@width(), i => Spot(@first + i))
}

// A hollow holds water after the river has dropped, so it has records of its own.
pub data Hollow { extent: Band, levels: Records }

pub data Bank { ground: Profile, rivers: Records, hollow: Hollow? = none }
  where (hollow?.levels.size else rivers.size) == rivers.size

pub Bank is Json {
  version = 2
  fn upgrade(take old: BankV1) -> Bank {
    hollow = old.hollow.map(it => Hollow { extent: it.extent, levels: [it.levels] })
    Bank { ground: old.ground, rivers: [old.river], hollow }
  }
}

// This is how a bank was saved when every site had one year.
data BankV1 { ground: Profile, river: Record, hollow: HollowV1? = none }
data HollowV1 { extent: Band, levels: Record }
pub BankV1 is Json

pub type Stress = flood | drought
pub data Loss { cause: Stress, year: Size, week: Size }

pub fn Bank.year_count(self) -> Size { @rivers.size }
pub fn Bank.latest_year(self) -> Size { @rivers.size - 1 }
pub fn Bank.has_three_years(self) -> Bool { @rivers.size == 3 }

// The bank as it would be if this year were its whole record.
pub fn Bank.only(self, year: Size) -> Bank {
  require year < @rivers.size
  claim result.ground == @ground and result.rivers.size == 1
  claim every spot in 0..spot_count { result.water_at(spot, 0) == @water_at(spot, year) }

  Bank {
    ground: @ground,
    rivers: [@rivers[year]],
    hollow: @hollow.map(hollow => Hollow { ..hollow, levels: [hollow.levels[year]] }),
  }
}

// The lowest and the highest ground that a band's plants stand on.
pub fn Bank.ground_range(self, band: Band) -> (Height, Height) {
  heights = @ground[band.first..=band.last].sorted()
  (heights[0], heights[heights.size - 1])
}

pub fn Bank.water_at(self, spot: Spot, year: Size) -> [Height] {
  if @hollow is some(hollow) and hollow.extent.has(spot) {
    hollow.levels[year]
  } else {
    @rivers[year]
  }
}

// For each week of a year, whether a plant at this spot was under that stress.
pub fn Bank.hard_weeks(
  self,
  species: Species,
  spot: Spot,
  year: Size,
  stress: Stress,
) -> List<Bool> {
  ground = @ground[spot]
  match stress {
    :flood => @water_at(spot, year).map(level => level > ground)
    :drought => @water_at(spot, year).map(level => level < ground - species.root_cm)
  }
}

// What kills a plant at this spot first, or none if it lives through every year.
pub fn Bank.loss(self, species: Species, spot: Spot) -> Loss? {
  claim (result is none) == survives(self, species, spot)
  claim if result is some(Loss { cause: :flood, year, week }) {
    drowns(self, species, spot, year, week)
  }

  claim if result is some(Loss { cause: :drought, year, week }) {
    dries_out(self, species, spot, year, week)
  }

  claim if result is some(loss) { loss.year < @rivers.size }
  claim every year in 0..@rivers.size {
    every week: Size {
      (result is some(loss) and loss.has_come_by(year, week))
        == is_dead_by(self, species, spot, year, week)
    }
  }

  for year in 0..@year_count() {
    if @loss_in(species, spot, year) is some(loss) { return loss }
  }

  none
}

// Winter ends any flood or drought, so each year's spells are counted by themselves.
fn Bank.loss_in(self, species: Species, spot: Spot, year: Size) -> Loss? {
  proved require year < @rivers.size
  claim (result is none) == lasts_the_year(self, species, spot, year)
  claim if result is some(loss) {
    loss.year == year and match loss.cause {
      :flood => drowns(self, species, spot, year, loss.week)
      :drought => dries_out(self, species, spot, year, loss.week)
    }
  }

  claim every week in 0..(result?.week else season_weeks) {
    not drowns(self, species, spot, year, week) and not dries_out(self, species, spot, year, week)
  }

  drowned = fatal_week(@hard_weeks(species, spot, year, :flood), species.flood_weeks)
  dried = fatal_week(@hard_weeks(species, spot, year, :drought), species.dry_weeks)
  if drowned is some(week) and week < (dried else season_weeks) {
    return Loss { cause: :flood, year, week }
  }

  Loss { cause: :drought, year, week: try dried }
}

fn Loss.has_come_by(self, year: Size, week: Size) -> Bool {
  @year < year or (@year == year and @week <= week)
}

pub fn Bank.supports(self, species: Species, spot: Spot) -> Bool { @loss(species, spot) is none }

// A band holds if every plant in it lives.
pub fn Bank.holds(self, species: Species, band: Band) -> Bool {
  claim result == every spot in band.first..=band.last { survives(self, species, spot) }

  every spot in band.first..=band.last { @supports(species, spot) }
}

// Whether any plant in the band dies, other than its first and its last.
pub fn Bank.loses_between_ends(self, species: Species, band: Band) -> Bool {
  claim is_nearly_right(self, species, band) == (band.width() > 2 and not result)

  any spot in band.first + 1..band.last { not @supports(species, spot) }
}

// A loss for each plant in the band that dies.
pub fn Bank.losses(self, species: Species, band: Band) -> List<Loss> {
  claim result.size == dead_count(self, species, band)
  claim result.is_empty() == @holds(species, band)

  band.spots().filter_map(spot => @loss(species, spot))
}

// The spots in a band whose plants are dead by the end of this week of this year.
pub fn Bank.lost_by(self, species: Species, band: Band, year: Size, week: Size) -> List<Spot> {
  require year < @rivers.size
  claim every spot in 0..spot_count {
    result.has(spot)
      == (band.first <= spot <= band.last and is_dead_by(self, species, spot, year, week))
  }

  // No name fades in a band that holds, and by the last week every other name has.
  claim if @holds(species, band) { result.is_empty() }
  claim if year == @rivers.size - 1 and week >= season_weeks - 1 {
    result.size == dead_count(self, species, band)
  }

  band.spots().filter(spot => @loss(species, spot) is some(loss) and loss.has_come_by(year, week))
}

// Each unbroken stretch of ground where the species lives, from the river inland.
pub fn Bank.living_ground(self, species: Species) -> List<Band> {
  claim every spot in 0..spot_count {
    survives(self, species, spot) == any stretch in result { stretch.first <= spot <= stretch.last }
  }

  // Stretches never touch, so a band that holds is never split between two of them.
  claim every later in 0..result.size {
    every earlier in 0..later { result[earlier].last + 1 < result[later].first }
  }

  var stretches = List<Band>()
  for spot in 0..spot_count {
    if not @supports(species, spot) { continue }
    if edit stretches.last() is some(stretch) and stretch.last == spot - 1 {
      stretch.last = spot
    } else {
      stretches.push(Band { first: spot, last: spot })
    }
  }

  stretches
}

// Planting inside one of the boxes that she's shown always works, and nothing else does.
pub proof fn a_band_holds_just_on_living_ground(bank: Bank, species: Species, band: Band) {
  claim bank.holds(species, band) == any stretch in bank.living_ground(species) {
    stretch.first <= band.first and band.last <= stretch.last
  }

  // A band that ran past the end of a stretch would lose the plant on the next spot.
  prove every stretch in bank.living_ground(species) {
    stretch.last + 1 == spot_count or not survives(bank, species, stretch.last + 1)
  }
}

pub fn Bank.widest_living_ground(self, species: Species) -> Band? {
  claim (result is none) == @living_ground(species).is_empty()
  claim if result is some(widest) {
    @living_ground(species).has(widest) and every stretch in @living_ground(species) {
      stretch.last - stretch.first <= widest.last - widest.first
    }
  }

  @living_ground(species).max_by(stretch => stretch.width())
}

// The rest of this file is the marking rule as a plant's card words it. It shares no code with the
// functions above, which are proved to agree with it.
pub spec fn survives(bank: Bank, species: Species, spot: Spot) -> Bool {
  every year in 0..bank.rivers.size { lasts_the_year(bank, species, spot, year) }
}

spec fn lasts_the_year(bank: Bank, species: Species, spot: Spot, year: Int) -> Bool {
  every week in 0..season_weeks {
    not drowns(bank, species, spot, year, week) and not dries_out(bank, species, spot, year, week)
  }
}

pub spec fn succumbs(bank: Bank, species: Species, spot: Spot, year: Int, stress: Stress) -> Bool {
  any week in 0..season_weeks {
    match stress {
      :flood => drowns(bank, species, spot, year, week)
      :drought => dries_out(bank, species, spot, year, week)
    }
  }
}

spec fn is_dead_by(bank: Bank, species: Species, spot: Spot, year: Int, week: Int) -> Bool {
  opaque

  (any earlier in 0..year { not lasts_the_year(bank, species, spot, earlier) })
    or any fatal in 0..=week {
      drowns(bank, species, spot, year, fatal) or dries_out(bank, species, spot, year, fatal)
    }
}

pub spec fn dead_count(bank: Bank, species: Species, band: Band) -> Int {
  band.spots().count(spot => not survives(bank, species, spot))
}

// Taking half a meter off each end would leave a band whose plants all live.
pub spec fn is_nearly_right(bank: Bank, species: Species, band: Band) -> Bool {
  band.first + 1 <= band.last - 1
    and every spot in band.first + 1..=band.last - 1 { survives(bank, species, spot) }
}

spec fn drowns(bank: Bank, species: Species, spot: Spot, year: Int, week: Int) -> Bool {
  species.flood_weeks <= week < season_weeks
    and every earlier in week - species.flood_weeks..=week {
      reading(bank, spot, year, earlier) > bank.ground[spot]
    }
}

spec fn dries_out(bank: Bank, species: Species, spot: Spot, year: Int, week: Int) -> Bool {
  species.dry_weeks <= week < season_weeks and every earlier in week - species.dry_weeks..=week {
    reading(bank, spot, year, earlier) + species.root_cm < bank.ground[spot]
  }
}

spec fn reading(bank: Bank, spot: Spot, year: Int, week: Int) -> Int {
  match bank.hollow {
    some(hollow) if hollow.extent.first <= spot <= hollow.extent.last => hollow.levels[year][week]
    else => bank.rivers[year][week]
  }
}
