// Invents a bank and its seasons of water. Nothing here has to be right, since the builder checks
// each bank and throws out those that won't make an exercise.
import random { Rng }
import ./bank {
  Band, Bank, Height, Hollow, Profile, Record, Records, gauge_top, season_weeks, spot_count,
}
import ./habit { Habit }

// Readings are rounded to this many centimeters, so that they can be read exactly from the chart.
pub const reading_step = 5

// Every season has a flood, a storm and a drawdown, and any bank may have a hollow, so their mere
// presence doesn't give a site away. The feature that the habit misreads is just made stronger.
pub fn invent_bank(edit rng: Rng, habit: Habit) -> Bank {
  usual = rng.between(55, 85)
  rivers: Records = if habit == :latest {
    invent_years(edit rng, usual)
  } else {
    [invent_river(edit rng, habit, usual)]
  }

  if habit == :hollow or rng.chance(0.15) { return hollow_bank(edit rng, rivers) }
  Bank { ground: ground_through(open_slope(edit rng)), rivers }
}

// A point that a curve passes through, at some week or spot.
data Knot { at: Int, height: Int }

fn knot(at: Int, height: Int) -> Knot { Knot { at, height } }

// The knots are in order, and the first is at 0. The curve eases partway in and out of each.
fn curve_height(knots: [Knot], at: Int) -> Int {
  next = knots.find_where(point => point.at > at) else return knots[knots.size - 1].height
  (from, to) = (knots[next - 1], knots[next])
  share = F64(at - from.at) / F64(to.at - from.at)
  eased = (share + share * share * (3.0 - 2.0 * share)) / 2.0
  from.height + (eased * F64(to.height - from.height)).round().to_int_clamped(-gauge_top, gauge_top)
}

fn reading(level: Int) -> Height { (level / reading_step * reading_step).clamp(10, gauge_top) }

// The least that the spring flood rises above the usual level, and that the drawdown falls below
// it.
table swing(habit: Habit) -> (Int, Int) {
  :average  => (40, 20)
  :spring   => (50, 10)
  :drawdown => (20, 35)
  :peak     => (20, 15)
  :hollow   => (40, 10)
  :latest   => (20, 5)
}

// A dry year, a middling one and a wet one, in any order. One or two of them flood late.
fn invent_years(edit rng: Rng, usual: Int) -> Records {
  spread = rng.between(8, 14)
  var years = List<Record>()
  for level in [usual - spread, usual, usual + spread] {
    years.push(invent_river(edit rng, :latest, level))
  }

  rng.shuffle(edit years)
  for year in rng.sample([0, 1, 2], rng.between(1, 2)) {
    years[year] = delayed(years[year], rng.between(11, 19))
  }

  years
}

// The flood comes this many weeks later, and the low water that followed it comes before it.
fn delayed(river: Record, weeks: Int) -> Record {
  List.filled_by(season_weeks, week => river[(week - weeks).floor_mod(season_weeks)])
}

fn invent_river(edit rng: Rng, habit: Habit, usual: Int) -> Record {
  (rise, fall) = swing(habit)
  crest = usual + rise + rng.between(0, 20)
  low = usual - fall - rng.between(0, 15)
  flood_start = rng.between(2, 3)
  flood_end = rng.between(6, 10)
  low_start = rng.between(20, 23)
  knots = [
    knot(0, usual + rng.between(5, 20)),
    knot(flood_start, crest),
    knot(flood_end, crest - rng.between(0, 15)),
    knot(flood_end + 3, usual + 8),
    knot(17, usual),
    knot(low_start, low + 5),
    knot(low_start + 4, low),
    knot(season_weeks - 1, low + rng.between(5, 25)),
  ]

  var levels = List.filled_by(season_weeks, week => curve_height(knots, week) + rng.between(0, 4))
  storm_week = if rng.chance(0.5) { rng.between(3, 9) } else { rng.between(14, 19) }
  storm_rise = rng.between(15, 35)
  levels[storm_week] = if habit == :peak {
    rng.between(140, 165)
  } else {
    levels[storm_week] + storm_rise
  }

  levels.map(reading)
}

// Ground is never exactly level with a reading, since nobody could tell by eye which is higher.
fn ground_through(knots: [Knot]) -> Profile {
  List.filled_by(spot_count, spot => {
    height = curve_height(knots, spot)
    Height(if height % reading_step == 0 { height + 1 } else { height })
  })
}

// A slope with a bench somewhere along it.
fn open_slope(edit rng: Rng) -> List<Knot> {
  bench = knot(rng.between(18, 34), rng.between(55, 115))
  [
    knot(0, 2),
    knot(rng.between(3, 6), rng.between(6, 16)),
    bench,
    knot(bench.at + rng.between(9, 14), bench.height + rng.between(18, 40)),
    knot(spot_count - 1, rng.between(175, 192)),
  ]
}

const weekly_seep_cm = 2

// A slope that rises to a lip, dips, and rises again. The floor is wide, and is usually out of the
// water by late summer, so that a plant can often live there and nowhere else.
fn hollow_bank(edit rng: Rng, rivers: Records) -> Bank {
  lip = knot(rng.between(27, 32), rng.between(19, 24) * reading_step + 2)
  shore = knot(lip.at + rng.between(17, 20), lip.height)
  floor = lip.height - rng.between(18, 30)
  ground = ground_through([
    knot(0, 2),
    knot(rng.between(7, 10), rng.between(35, 50)),
    lip,
    knot(lip.at + 5, floor),
    knot(shore.at - 5, floor + rng.between(0, 5)),
    shore,
    knot(spot_count - 1, rng.between(165, 190)),
  ])

  extent = Band { first: lip.at + 1, last: shore.at - 1 }
  levels = rivers.map(river => ponded(river, lip.height, weekly_seep_cm))
  Bank { ground, rivers, hollow: Hollow { extent, levels } }
}

// The water in a hollow rises with the river, but once it's below the lip it can only seep away.
fn ponded(river: Record, lip: Int, seep_cm: Int) -> Record {
  var levels = List<Height>(), pond = 0
  for level in river {
    pond = max(level, min(pond - seep_cm, lip))
    levels.push(reading(pond))
  }

  levels
}
