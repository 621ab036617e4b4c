// The mistakes that the drill knows. Each is a way of misreading the record, so it's modeled as the
// bank that someone with that habit believes she's looking at.
import json { Json }
import ./bank {
  Band, Bank, Height, Hollow, Record, Records, dead_count, is_nearly_right, season_weeks,
  spot_count, survives,
}
import ./site { Order }
import ./species { Species }

// They're in the order in which the drill first tries them. Avoiding each one is a skill.
pub type Habit = average | spring | drawdown | peak | hollow | latest
pub Habit is Json

pub const june_starts = 13
pub const july_starts = 17

pub fn average_level(levels: Record) -> Height {
  // It's the mean, to the nearest centimeter.
  claim (result * season_weeks - levels.sum(level => Int(level))).abs() * 2 <= season_weeks

  (levels.sum(level => Int(level)) + season_weeks / 2) / season_weeks
}

pub fn peak_level(levels: Record) -> Height {
  claim levels.has(result) and every level in levels { level <= result }

  levels.max() else panic("a record is never empty")
}

// The level that a visit in June would suggest, with the spring flood gone and the drought to come.
pub fn june_level(levels: Record) -> Height {
  claim any week in 13..=16 { levels[week] == result }
  claim every week in 13..=16 { levels[week] >= result }

  levels[june_starts..july_starts].min() else panic("June has four weeks")
}

fn Habit.misread_record(self, levels: Record) -> Record {
  claim every week in 0..season_weeks { result[week] == believed_level(self, levels, week) }

  june = june_level(levels)
  match self {
    :average => List.filled(season_weeks, average_level(levels))
    :peak => List.filled(season_weeks, peak_level(levels))
    :spring => List.filled_by(season_weeks, week => {
      if week < june_starts { min(levels[week], june) } else { levels[week] }
    })
    :drawdown => List.filled_by(season_weeks, week => {
      if week >= july_starts { max(levels[week], june) } else { levels[week] }
    })
    :hollow | :latest => levels
  }
}

// The bank as someone with this habit sees it. She misreads each year by its own figures.
pub fn Habit.misread(self, bank: Bank) -> Bank {
  claim result.ground == bank.ground
  claim result.rivers.size == if self == :latest { 1 } else { bank.rivers.size }
  claim every year in 0..result.rivers.size {
    every spot in 0..spot_count {
      every week in 0..season_weeks {
        result.water_at(spot, year)[week]
          == believed_level(self, record_consulted(self, bank, spot, year), week)
      }
    }
  }

  if self == :hollow { return Bank { ..bank, hollow: none } }
  if self == :latest { return bank.only(bank.latest_year()) }
  Bank {
    ground: bank.ground,
    rivers: @misread_years(bank.rivers),
    hollow: bank.hollow.map(hollow => Hollow { ..hollow, levels: @misread_years(hollow.levels) }),
  }
}

fn Habit.misread_years(self, years: Records) -> Records {
  years.map(levels => @misread_record(levels))
}

// A band that loses just one plant is a slip of the hand, and says nothing about a habit.
pub const telling_losses = 2

// Whether the band lost plants that it would have kept, had the habit's view been right. Saved
// sites are checked by this, so a further condition for blaming a habit goes in `explains`.
pub fn Habit.would_have_saved(self, bank: Bank, species: Species, band: Band) -> Bool {
  bank.losses(species, band).size >= telling_losses and @misread(bank).holds(species, band)
}

// Whether the habit is to blame for the band. One that loses just its first and last plants, with
// living ones between them, is a slip too.
pub fn Habit.explains(self, bank: Bank, order: Order, band: Band) -> Bool {
  claim result
    == (dead_count(bank, order.species, band) >= 2
      and not is_nearly_right(bank, order.species, band)
      and every spot in band.first..=band.last { survives(@misread(bank), order.species, spot) })

  // Nobody is blamed for a band that held or nearly did, for trusting the only year that there is,
  // or for forgetting a hollow that she didn't plant in.
  claim if bank.holds(order.species, band) { not result }
  claim if is_nearly_right(bank, order.species, band) { not result }
  claim if result and self == :latest { bank.rivers.size == 3 }
  claim if result and self == :hollow {
    bank.hollow is some(hollow)
      and hollow.extent.first <= band.last
      and band.first <= hollow.extent.last
  }

  @would_have_saved(bank, order.species, band)
    and (band.width() <= 2 or bank.loses_between_ends(order.species, band))
}

// Where someone with this habit would plant the order, if she saw room for it.
pub fn Habit.choice(self, bank: Bank, order: Order) -> Band? { order.best_band(@misread(bank)) }

// The rest of this file says what each habit believes about one week's water.
spec fn record_consulted(habit: Habit, bank: Bank, spot: Int, year: Int) -> Record {
  seen = if habit == :latest { bank.rivers.size - 1 } else { year }
  match bank.hollow {
    some(hollow) if habit != :hollow and hollow.extent.first <= spot <= hollow.extent.last =>
      hollow.levels[seen]
    else => bank.rivers[seen]
  }
}

// June is weeks 13 to 16, counting from 0.
spec fn believed_level(habit: Habit, levels: Record, week: Int) -> Int {
  match habit {
    :average => average_level(levels)
    :peak => peak_level(levels)
    :spring if week < 13 and levels[week] > june_level(levels) => june_level(levels)
    :drawdown if week > 16 and levels[week] < june_level(levels) => june_level(levels)
    else => levels[week]
  }
}
