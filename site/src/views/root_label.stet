// Says where the roots end, as near to their line as it can without hiding what she has to read.
import ../rules/bank { Bank, Height, Record, season_weeks }
import ./scale { Area, base_y, chart_width, height_y, week_x }

// These allow for a phone's lettering, in a wide font.
const label_width = 132.0
const label_height = 17.0
const descent = 4.0

// Half of a record's stroke, and the label's rim.
const clearance = 2.5

// `taken` has whatever else it should keep off, besides the records.
pub view RootLabel(bank: Bank, year: Size, line: Int, taken: List<Area>) {
  area = place_label(bank, year, line, taken)

  <text class="root-label rimmed" x={area.left} y={area.bottom - descent}>
    "roots end at {line} cm"
  </text>
}

// It tries each week along the line, above and then below, before it steps further away. The
// search ends, since there's always room over the top of everything.
fn place_label(bank: Bank, year: Size, line: Int, taken: [Area]) -> Area {
  var obstacles = step_areas(bank.rivers[year]) + taken
  if bank.hollow is some(hollow) { obstacles += step_areas(hollow.levels[year]) }

  var gap = 0.0
  loop {
    for week in 0..season_weeks {
      left = week_x(week) + 4.0
      if left + label_width > chart_width { break }
      for top in [height_y(line) - gap - label_height, height_y(line) + gap] {
        area = Area { left, right: left + label_width, top, bottom: top + label_height }
        if area.bottom <= base_y and not obstacles.any(other => other.overlaps(area)) {
          return area
        }
      }
    }

    gap += 3.0
  }
}

// Each week's step, and the rise or fall that leads to it.
fn step_areas(levels: Record) -> List<Area> {
  var areas = List<Area>()
  for week, level in levels {
    areas.push(around(week, week + 1, level, level))
    if week > 0 { areas.push(around(week, week, levels[week - 1], level)) }
  }

  areas
}

fn around(from_week: Int, to_week: Int, from: Height, to: Height) -> Area {
  Area {
    left: week_x(from_week) - clearance,
    right: week_x(to_week) + clearance,
    top: height_y(max(from, to)) - clearance,
    bottom: height_y(min(from, to)) + clearance,
  }
}
