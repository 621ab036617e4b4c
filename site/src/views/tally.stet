// Counts a band's longest flood or drought on the record, week by week.
import ../rules/bank { Bank }
import ../rules/strain { Strain }
import ./labels { number_baselines }
import ./scale { base_y, chart_width, height_y, margin, week_width, week_x }
import ./units { in_year }

// `year` is the one on show.
pub view Tally(bank: Bank, year: Size, strain: Strain) {
  <g class="tally {strain.stress.name}" class.fatal={strain.is_fatal()}>
    if strain.year == year {
      levels = strain.levels(bank)
      for place, y in number_baselines(levels, strain.stress) key place {
        <HardWeek
          strain={strain}
          week={strain.spell.start + place}
          level={levels[place]}
          number_y={y}
        />
      }
    }
    if has_root_line(strain) {
      <path class="root-line" d="M{margin} {height_y(strain.line)} H{chart_width}"/>
    }
    <g transform="translate({margin} {base_y + 56.0 + 18.0 * F64(Int(strain.stress))})">
      <rect y="-5" width="22" height="10"/>
      <text class="total" x="28">{tally_text(bank, strain)}</text>
    </g>
  </g>
}

pub fn has_root_line(strain: Strain) -> Bool { strain.stress == :drought and strain.line > 0 }

view HardWeek(strain: Strain, week: Int, level: Int, number_y: F64) {
  (top, bottom) = (height_y(max(level, strain.line)), height_y(min(level, strain.line)))

  <rect
    class="hard-week"
    x={week_x(week) + 1.0}
    y={top}
    width={week_width - 2.0}
    height={bottom - top}
  />
  <text class="count" x={week_x(week) + week_width / 2.0} y={number_y}>
    "{week - strain.spell.start + 1}"
  </text>
}

pub fn tally_text(bank: Bank, strain: Strain) -> Text {
  weeks = strain.spell.weeks().with_noun("week", "weeks")
  when = if strain.spell.weeks() > 0 { in_year(bank, strain.year) } else { "" }
  side = if strain.is_fatal() { "over" } else { "within" }
  "Longest {strain.stress.name}: {weeks}{when}, {side} its limit of {strain.limit}"
}
