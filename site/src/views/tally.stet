// Counts a band's longest flood or drought on the record, week by week.
import ../rules/bank { Bank }
import ../rules/strain { Strain }
import ./scale { base_y, chart_width, height_y, margin, week_width, week_x }
import ./units { in_year }

// `year` is the one on show.
pub view Tally(bank: Bank, year: Size, strain: Strain) {
  <g class="tally {strain.stress.name}" class.fatal={strain.is_fatal()}>
    if strain.year == year {
      for week in strain.spell.start..strain.spell.end {
        <HardWeek strain={strain} week={week} level={bank.water_at(strain.spot, year)[week]}/>
      }
    }
    if strain.stress == :drought and strain.line > 0 {
      y = height_y(strain.line)
      <path class="root-line" d="M{margin} {y} H{chart_width}"/>
      <text class="root-label rimmed" x={margin + 4.0} y={y - 4.0}>
        "roots end at {strain.line} cm"
      </text>
    }
    <g transform="translate({margin} {base_y + 56.0 + 18.0 * F64(Int(strain.stress))})">
      <rect y="-5" width="22" height="10"/>
      <text class="total" x="28">{tally_text(bank, strain)}</text>
    </g>
  </g>
}

view HardWeek(strain: Strain, week: Int, level: Int) {
  (top, bottom) = (height_y(max(level, strain.line)), height_y(min(level, strain.line)))

  <rect
    class="hard-week"
    x={week_x(week) + 1.0}
    y={top}
    width={week_width - 2.0}
    height={bottom - top}
  />
  <text
    class="count"
    x={week_x(week) + week_width / 2.0}
    y={if strain.stress == :flood { top - 4.0 } else { bottom + 10.0 }}
  >
    "{week - strain.spell.start + 1}"
  </text>
}

pub fn tally_text(bank: Bank, strain: Strain) -> Text {
  weeks = strain.spell.weeks().with_noun("week", "weeks")
  when = if strain.spell.weeks() > 0 { in_year(bank, strain.year) } else { "" }
  side = if strain.is_fatal() { "over" } else { "within" }
  "Longest {strain.stress.name}: {weeks}{when}, {side} its limit of {strain.limit}"
}
