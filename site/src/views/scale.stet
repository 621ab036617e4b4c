// Where things go in the two drawings. They share one vertical scale, so that a level can be
// followed straight across from the record to the bank.
import ../rules/bank { Record, Spot, season_weeks, spot_count }
import ../rules/site { Slot, order_count }

pub const drawing_height = 436.0

// Both drawings leave this much room on the left for the gauge's numbers.
pub const margin = 36.0
pub const week_width = 13.0
pub const spot_width = 12.0
pub const chart_width = week_x(season_weeks)
pub const section_width = spot_x(spot_count)

// This is zero on the gauge.
pub const base_y = 352.0
pub const units_per_cm = 1.5

pub fn height_y(cm: Int) -> F64 { base_y - F64(cm) * units_per_cm }

// These two give left edges.
pub fn week_x(week: Int) -> F64 { margin + F64(week) * week_width }
pub fn spot_x(spot: Int) -> F64 { margin + F64(spot) * spot_width }

pub fn plant_x(spot: Int) -> F64 { spot_x(spot) + spot_width / 2.0 }

// The nearest spot, even if x is off the bank.
pub fn spot_at(x: F64) -> Spot {
  ((x - margin) / spot_width).floor().to_int_clamped(0, spot_count - 1)
}

pub fn week_at(x: F64) -> Size {
  ((x - margin) / week_width).floor().to_int_clamped(0, season_weeks - 1)
}

// An SVG path along a record, with a level step for each week.
pub fn steps(levels: Record, from: Int = 0, to: Int = season_weeks) -> Text {
  var path = "M{week_x(from)} {height_y(levels[from])}"
  for week in from..to { path.add(" V{height_y(levels[week])} H{week_x(week + 1)}") }
  path
}

// A phone draws the cross section at half the record's scale, so its lettering and its lanes take
// more units there. `left` is its left edge, and `name_scale` enlarges the names on the slope.
pub table Layout | left: F64 | lane_height: F64 | handle_radius: F64 | tape_height: F64
    | name_scale: F64 {
  wide  | 0.0   | 20.0 | 5.0 | 20.0 | 1.0
  phone | -18.0 | 66.0 | 9.0 | 30.0 | 1.3
}

pub fn Layout.width(self) -> F64 { section_width - @left }
pub fn Layout.height(self) -> F64 { @lane_y(order_count) + @tape_height }
pub fn Layout.lane_y(self, lane: Int) -> F64 { base_y + 4.0 + F64(lane) * @lane_height }

pub fn Layout.lane_at(self, y: F64) -> Slot? {
  Slot.of(((y - @lane_y(0)) / @lane_height).floor().to_int_clamped(-1, order_count))
}
