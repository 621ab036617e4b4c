// Keeps labels apart. Each takes up an Area, and moves until that's clear of what she has to read.
import ../rules/bank { Band, Bank, Height, Record, Stress, season_weeks }
import ../rules/drill { Draft }
import ../rules/habit { july_starts }
import ../rules/site { Site, Slot }
import ../rules/strain { Strain }
import ./scale {
  Layout, base_y, chart_width, height_y, margin, plant_x, section_width, spot_at, week_x,
}

pub data Area { left: F64, right: F64, top: F64, bottom: F64 }

fn Area.is_clear_of(self, others: [Area]) -> Bool {
  not others.any(
    other => @left < other.right
      and other.left < @right
      and @top < other.bottom
      and other.top < @bottom
  )
}

// On the cross section, each species' name goes above its band, and clear of the other names.
const letter_width = 9.5
const name_height = 20.0
const plant_height = 42.0

// The name is centered on x, with its baseline at y, and a line leads from it down to the foot.
pub data NameLabel {
  slot: Slot,
  x: F64,
  y: F64,
  half_width: F64,
  height: F64,
  foot_x: F64,
  foot_y: F64,
}

fn NameLabel.area(self) -> Area {
  Area { left: @x - @half_width, right: @x + @half_width, top: @y - @height, bottom: @y }
}

pub fn place_names(site: Site, bands: Draft, layout: Layout) -> List<NameLabel> {
  var placed = List<NameLabel>()
  for slot, order in site.orders {
    band = bands[slot] else continue
    taken = placed.map(other => other.area())
    var label = above_band(site.bank, band, slot, order.species.label, layout)

    // Names stack upward, and toward the river once they reach the top of the drawing.
    while not label.area().is_clear_of(taken) {
      if label.y >= label.height + 2.0 { label.y -= 2.0 } else { label.x -= 2.0 }
    }

    placed.push(label)
  }

  placed
}

fn above_band(bank: Bank, band: Band, slot: Slot, name: Str, layout: Layout) -> NameLabel {
  half_width = F64(name.size) * letter_width * layout.name_scale / 2.0
  height = name_height * layout.name_scale
  foot_x = (plant_x(band.first) + plant_x(band.last)) / 2.0
  foot_y = height_y(bank.ground[spot_at(foot_x)]) - plant_height + 6.0
  x = foot_x.clamp(margin + half_width, section_width - half_width)
  highest = bank.ground[spot_at(x - half_width)..=spot_at(x + half_width)].max() else 0
  NameLabel { slot, x, y: height_y(highest) - plant_height, half_width, height, foot_x, foot_y }
}

// On the record, the counted weeks' numbers are placed first, then the ground's label, and last the
// roots' label. The labels' sizes allow for a phone's lettering, in a wide font.
const number_height = 10.0
const number_descent = 3.0
const label_height = 17.0
const label_descent = 4.0
const ground_label_width = 155.0
const root_label_width = 132.0

// How far a label starts from a week's edge, or ends from the record's.
pub const label_inset = 4.0

pub fn Area.baseline(self) -> F64 { @bottom - label_descent }

// Each week's number goes above a flood's water, or below a drought's. Two digits nearly fill a
// week, so from 10 on, one that would be level with the last steps a line further out.
pub fn number_baselines(levels: [Height], stress: Stress) -> List<F64> {
  var baselines = List<F64>()
  for level in levels {
    var y = height_y(level) + if stress == :flood { -4.0 } else { number_height }
    if baselines.size >= 9 and baselines.last() is some(last) and (y - last).abs() < number_height {
      has_room_below = last + number_height <= base_y
      y = if stress == :drought and has_room_below {
        last + number_height
      } else {
        last - number_height
      }
    }

    baselines.push(y)
  }

  baselines
}

// The room that each week's number takes up on this year's record, with its bar in a drought. A
// flood's bars are left out, since they can fill all the room that's near the roots' line.
fn counted_areas(bank: Bank, year: Size, strain: Strain) -> List<Area> {
  if strain.year != year { return [] }
  baselines = number_baselines(strain.levels(bank), strain.stress)
  List.filled_by(baselines.size, place => {
    (week, top) = (strain.spell.start + place, baselines[place] - number_height)
    Area {
      left: week_x(week),
      right: week_x(week + 1),
      top: if strain.stress == :drought { min(top, height_y(strain.line)) } else { top },
      bottom: baselines[place] + number_descent,
    }
  })
}

// The ground's label is at the record's right-hand end, over the weeks from the middle of July.
const first_week_under_label = july_starts + 2

// It keeps this many centimeters above the water there, or above a flood's two rows of numbers.
const cm_over_water = 6
const cm_over_numbers = 14

// Its baseline is this far above the level that it sits on.
const ground_label_lift = 5.0

// It sits on the band's ground, or higher if it would hide the record or the numbers.
pub fn place_ground_label(bank: Bank, year: Size, band: Band, counts: [Strain]) -> Area {
  (_, ground) = bank.ground_range(band)
  levels = (bank.hollow?.levels else bank.rivers)[year]
  water = levels[first_week_under_label..].max() else 0
  room = if counts.is_empty() { cm_over_water } else { cm_over_numbers }
  bottom = height_y(max(ground, water + room)) - ground_label_lift + label_descent
  Area {
    left: chart_width - ground_label_width,
    right: chart_width,
    top: bottom - label_height,
    bottom,
  }
}

// What the roots' label has to keep off, besides the records.
pub fn taken_areas(bank: Bank, year: Size, band: Band, counts: [Strain]) -> List<Area> {
  counts.flat_map(strain => counted_areas(bank, year, strain))
    + [place_ground_label(bank, year, band, counts)]
}

// It tries each week along the roots' line, above and then below, before it steps further away. The
// search ends, since there's always room over the top of everything.
pub fn place_root_label(bank: Bank, year: Size, line: Int, taken: [Area]) -> Area {
  var obstacles = step_areas(bank.rivers[year]) + taken
  if bank.hollow is some(hollow) { obstacles += step_areas(hollow.levels[year]) }

  var gap = 0.0
  loop {
    for week in 0..season_weeks {
      left = week_x(week) + label_inset
      if left + root_label_width > chart_width { break }
      for top in [height_y(line) - gap - label_height, height_y(line) + gap] {
        area = Area { left, right: left + root_label_width, top, bottom: top + label_height }
        if area.bottom <= base_y and area.is_clear_of(obstacles) { return area }
      }
    }

    gap += 3.0
  }
}

// Each week's step, and the rise or fall that leads to it.
fn step_areas(levels: Record) -> List<Area> {
  var areas = List<Area>()
  for week, level in levels {
    areas.push(around(week, week + 1, level, level))
    if week > 0 { areas.push(around(week, week, levels[week - 1], level)) }
  }

  areas
}

// Half of a record's stroke, and the label's rim.
const stroke_clearance = 2.5

fn around(from_week: Int, to_week: Int, from: Height, to: Height) -> Area {
  Area {
    left: week_x(from_week) - stroke_clearance,
    right: week_x(to_week) + stroke_clearance,
    top: height_y(max(from, to)) - stroke_clearance,
    bottom: height_y(min(from, to)) + stroke_clearance,
  }
}
