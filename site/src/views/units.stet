// How years, weeks and spots are put into words.
import ../rules/bank { Band, Bank }
import ../rules/habit { july_starts, june_starts }

pub table Month | label: Str  | first_week: Int {
  march         | "March"     | 0
  april         | "April"     | 4
  may           | "May"       | 9
  june          | "June"      | june_starts
  july          | "July"      | july_starts
  august        | "August"    | 22
  september     | "September" | 26
}

pub fn month_of(week: Size) -> Month {
  Month.all.last_where(month => month.first_week <= week) else panic("March starts the season")
}

// A site that has only one year never names it.
pub fn in_year(bank: Bank, year: Size) -> Text {
  if bank.has_three_years() { " in year {year + 1}" } else { "" }
}

pub fn week_text(bank: Bank, year: Size, week: Size) -> Text {
  if bank.has_three_years() { "Year {year + 1}, week {week + 1}" } else { "Week {week + 1}" }
}

// There are two spots to a meter.
pub fn meters(spots: Int) -> Text {
  if spots % 2 == 0 { "{spots / 2}" } else { "{spots / 2}.5" }
}

pub fn extent_text(band: Band) -> Text { "{meters(band.first)}–{meters(band.last + 1)} m" }

pub fn ground_text(bank: Bank, band: Band) -> Text {
  (low, high) = bank.ground_range(band)
  if low == high { "ground at {low} cm" } else { "ground at {low}–{high} cm" }
}

expect extent_text(Band { first: 21, last: 25 }) == "10.5–13 m"
expect month_of(3) == :march and month_of(4) == :april and month_of(29) == :september
