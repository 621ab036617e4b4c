// Counts a band's longest flood or drought on the record, week by week.
import ../rules/bank { Bank, Height, Stress }
import ../rules/strain { Strain }
import ./scale { Area, base_y, chart_width, height_y, margin, week_width, week_x }
import ./units { in_year }

// `year` is the one on show.
pub view Tally(bank: Bank, year: Size, strain: Strain) {
  <g class="tally {strain.stress.name}" class.fatal={strain.is_fatal()}>
    if strain.year == year {
      levels = hard_levels(bank, strain)
      for place, y in number_baselines(levels, strain.stress) key place {
        <HardWeek
          strain={strain}
          week={strain.spell.start + place}
          level={levels[place]}
          number_y={y}
        />
      }
    }
    if has_root_line(strain) {
      <path class="root-line" d="M{margin} {height_y(strain.line)} H{chart_width}"/>
    }
    <g transform="translate({margin} {base_y + 56.0 + 18.0 * F64(Int(strain.stress))})">
      <rect y="-5" width="22" height="10"/>
      <text class="total" x="28">{tally_text(bank, strain)}</text>
    </g>
  </g>
}

pub fn has_root_line(strain: Strain) -> Bool { strain.stress == :drought and strain.line > 0 }

fn hard_levels(bank: Bank, strain: Strain) -> List<Height> {
  bank.water_at(strain.spot, strain.year)[strain.spell.start..strain.spell.end]
}

const number_height = 10.0

// The room that each week's number takes up on this year's record, with its bar in a drought. A
// flood's bars are left out, since they can fill all the room that's near the roots' line.
pub fn counted_areas(bank: Bank, year: Size, strain: Strain) -> List<Area> {
  if strain.year != year { return [] }
  baselines = number_baselines(hard_levels(bank, strain), strain.stress)
  List.filled_by(baselines.size, place => {
    (week, top) = (strain.spell.start + place, baselines[place] - number_height)
    Area {
      left: week_x(week),
      right: week_x(week + 1),
      top: if strain.stress == :drought { min(top, height_y(strain.line)) } else { top },
      bottom: baselines[place] + 3.0,
    }
  })
}

// Each week's number goes above a flood's water, or below a drought's. Two digits nearly fill a
// week, so from 10 on, one that would be level with the last steps a line further out.
fn number_baselines(levels: [Height], stress: Stress) -> List<F64> {
  var baselines = List<F64>()
  for level in levels {
    var y = height_y(level) + if stress == :flood { -4.0 } else { number_height }
    if baselines.size >= 9 and baselines.last() is some(last) and (y - last).abs() < number_height {
      has_room_below = last + number_height <= base_y
      y = if stress == :drought and has_room_below {
        last + number_height
      } else {
        last - number_height
      }
    }

    baselines.push(y)
  }

  baselines
}

view HardWeek(strain: Strain, week: Int, level: Int, number_y: F64) {
  (top, bottom) = (height_y(max(level, strain.line)), height_y(min(level, strain.line)))

  <rect
    class="hard-week"
    x={week_x(week) + 1.0}
    y={top}
    width={week_width - 2.0}
    height={bottom - top}
  />
  <text class="count" x={week_x(week) + week_width / 2.0} y={number_y}>
    "{week - strain.spell.start + 1}"
  </text>
}

pub fn tally_text(bank: Bank, strain: Strain) -> Text {
  weeks = strain.spell.weeks().with_noun("week", "weeks")
  when = if strain.spell.weeks() > 0 { in_year(bank, strain.year) } else { "" }
  side = if strain.is_fatal() { "over" } else { "within" }
  "Longest {strain.stress.name}: {weeks}{when}, {side} its limit of {strain.limit}"
}
