// The season's water record, with a step for each week.
import ../help
import ../pencil
import ../preview
import ../rules/bank { Band, Bank, Height }
import ../rules/habit { average_level }
import ../season
import ./gauge { Gauge }
import ./labels { label_inset, place_ground_label, place_root_label, taken_areas }
import ./scale {
  base_y, chart_width, drawing_height, height_y, margin, steps, week_at, week_width, week_x,
}
import ./spotlight { Spotlight }
import ./straightedge { Straightedge }
import ./tally { Tally, has_root_line }
import ./units { Month, ground_text, week_text }

pub view Chart(bank: Bank, year: Size) {
  live river = bank.rivers[year]
  live average = average_level(@river)

  <svg
    class="drawing chart slot-{pencil.slot}"
    viewBox="0 0 {chart_width} {drawing_height}"
    role="slider"
    tabindex="0"
    aria-label="Water record"
    aria-valuemin="1"
    aria-valuemax={season.last_position + 1}
    aria-valuenow={season.position + 1}
    aria-valuetext={reading_text(bank, year, season.week)}
    on.keydown={press_key(event)}
    on.pointerdown={if event.touch { follow(event) }}
    on.pointermove={follow(event)}
    on.pointerup={if event.touch { preview.lift_finger() }}
    on.pointercancel={preview.cancel_touch()}
    on.pointerleave={if not event.touch { preview.stop_pointing() }}
  >
    <text class="eyebrow" x={margin} y="20">"Water record, one step a week"</text>
    <Gauge width={chart_width}/>
    <Calendar/>
    <path class="river-fill" d="{steps(@river)} V{base_y} H{margin} Z"/>
    for week, level in @river key week {
      <path class="week-line" d="M{week_x(week)} {base_y} V{height_y(level)}"/>
    }
    <Cursor bank={bank} year={year} week={season.week}/>
    if help.spotlight is some(habit) { <Spotlight bank={bank} year={year} habit={habit}/> }
    if bank.hollow is some(hollow) { <path class="pond record" d={steps(hollow.levels[year])}/> }
    <path class="river record" d={steps(@river)}/>
    <path class="average record" d="M{margin} {height_y(@average)} H{chart_width}"/>
    for strain in help.counts key strain.stress { <Tally bank={bank} year={year} strain={strain}/> }
    if pencil.band is some(band) {
      <Straightedge bank={bank} band={band} right={chart_width}/>
      <GroundLabel bank={bank} year={year} band={band}/>
      if help.counts.first_where(has_root_line) is some(drought) {
        <RootLabel bank={bank} year={year} band={band} line={drought.line}/>
      }
    }
    <Legend average={@average} has_hollow={bank.hollow is not none}/>
  </svg>
}

// A mouse whose button is down is heard outside the record too, where it points at nothing.
fn follow(event: PointerEvent) {
  week = week_at(event.x * chart_width / event.width)
  if event.touch { return preview.touch(week) }
  is_inside = 0.0 <= event.x <= event.width and 0.0 <= event.y <= event.height
  if is_inside { preview.point_at(week) } else { preview.stop_pointing() }
}

fn press_key(event: KeyEvent) {
  if event.alt or event.ctrl or event.meta { return }
  season.turn_to(match event.key {
    "ArrowLeft" | "ArrowDown" => max(season.position - 1, 0)
    "ArrowRight" | "ArrowUp" => min(season.position + 1, season.last_position)
    "Home" => 0
    "End" => season.last_position
    else => return
  })

  event.prevent_default()
}

view GroundLabel(bank: Bank, year: Size, band: Band) {
  area = place_ground_label(bank, year, band, help.counts)

  <text class="ground-label rimmed" x={area.right - label_inset} y={area.baseline()}>
    {ground_text(bank, band)}
  </text>
}

view RootLabel(bank: Bank, year: Size, band: Band, line: Int) {
  area = place_root_label(bank, year, line, taken_areas(bank, year, band, help.counts))

  <text class="root-label rimmed" x={area.left} y={area.baseline()}>"roots end at {line} cm"</text>
}

// Marks the week whose water is on the cross section.
view Cursor(bank: Bank, year: Size, week: Size) {
  top = height_y(bank.rivers[year][week])

  <rect class="cursor" x={week_x(week)} y={top} width={week_width} height={base_y - top}/>
  <text class="reading" x={margin} y="40">{reading_text(bank, year, week)}</text>
}

fn reading_text(bank: Bank, year: Size, week: Size) -> Text {
  in_hollow = bank.hollow.map(hollow => ", hollow {hollow.levels[year][week]} cm") else ""
  "{week_text(bank, year, week)}: river {bank.rivers[year][week]} cm{in_hollow}"
}

view Calendar() {
  for month in Month.all {
    x = week_x(month.first_week)
    <path class="axis" d="M{x} {base_y} v18"/>
    <text x={x + 5.0} y={base_y + 15.0}>{month.label.first_bytes(3)}</text>
  }
  <path class="axis" d="M{margin} {base_y} H{chart_width}"/>
}

view Legend(average: Height, has_hollow: Bool) {
  <g class="legend" transform="translate({margin} {base_y + 36.0})">
    <path class="river" d="M0 0 h22"/>
    <text x="28">"River"</text>
    <path class="average" d="M78 0 h22"/>
    <text x="106">"River’s average, {average} cm"</text>
    if has_hollow {
      <path class="pond" d="M272 0 h22"/>
      <text x="300">"Hollow"</text>
    }
  </g>
}
