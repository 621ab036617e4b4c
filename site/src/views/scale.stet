// Where things go in the two drawings. They share one vertical scale, so that a level can be
// followed straight across from the record to the bank.
import ../rules/bank { season_weeks, spot_count }

pub const drawing_height = 436.0

// Both drawings leave this much room on the left for the gauge's numbers.
pub const margin = 36.0
pub const week_width = 13.0
pub const spot_width = 12.0
pub const chart_width = week_x(season_weeks)
pub const section_width = spot_x(spot_count)

// This is zero on the gauge.
pub const base_y = 352.0
pub const units_per_cm = 1.5

pub fn height_y(cm: Int) -> F64 { base_y - F64(cm) * units_per_cm }

// These two give left edges.
pub fn week_x(week: Int) -> F64 { margin + F64(week) * week_width }
pub fn spot_x(spot: Int) -> F64 { margin + F64(spot) * spot_width }

pub fn plant_x(spot: Int) -> F64 { spot_x(spot) + spot_width / 2.0 }
