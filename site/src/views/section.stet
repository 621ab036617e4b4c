// The cross section of the bank, where bands are drawn.
import ../help
import ../pencil
import ../rules/bank { Spot, spot_count }
import ../rules/gesture { Nudge }
import ../rules/site { Site }
import ../season
import ../session
import ./gauge { Gauge }
import ./ground { Ground }
import ./lanes { Lane }
import ./planting { Plantings }
import ./scale { base_y, drawing_height, lane_at, margin, section_width, spot_at, spot_x }
import ./straightedge { Straightedge }
import ./units { meters }

pub view Section(site: Site) {
  <svg
    id="section"
    class="drawing section slot-{pencil.slot}"
    viewBox="0 0 {section_width} {drawing_height}"
    class.marked={session.current.is_marked}
    style.--week-time="{season.week_time.ms()}ms"
    role="application"
    tabindex="0"
    aria-label="Cross section. Left and Right move the chosen band, and Up and Down change its width."
    on.pointerdown={press(event)}
    on.pointermove={pencil.move_to(event.id, spot_under(event))}
    on.pointerup={pencil.release(event.id)}
    on.pointercancel={pencil.cancel()}
    on.keydown={press_key(event)}
  >
    <text class="eyebrow" x={margin} y="20">"Cross section, on the same gauge"</text>
    <Gauge width={section_width}/>
    if pencil.band is some(band) {
      <Straightedge bank={site.bank} band={band} right={spot_x(band.last + 1)}/>
    }
    <Ground bank={site.bank} year={season.year} week={season.week}/>
    for slot, band in pencil.bands key slot {
      <Lane
        site={site}
        slot={slot}
        band={band}
        is_chosen={slot == pencil.slot}
        shows_answer={help.shows_answer}
      />
    }
    <Plantings
      site={site}
      bands={pencil.bands}
      chosen={pencil.slot}
      year={season.year}
      week={if session.current.is_marked { season.week } else { none }}
    />
    <Tape/>
    if help.shows_answer {
      <text class="key" x={section_width - 6.0} y={base_y - 7.0}>
        "Boxes below show where each plant can live"
      </text>
    }
  </svg>
}

fn spot_under(event: PointerEvent) -> Spot { spot_at(event.x * section_width / event.width) }

fn press(event: PointerEvent) {
  if event.button != 0 { return }
  pencil.press(event.id, spot_under(event), lane_at(event.y * drawing_height / event.height))
}

fn press_key(event: KeyEvent) {
  if event.key == "Escape" { return pencil.cancel() }
  if event.alt or event.ctrl or event.meta { return }
  pencil.nudge(nudge_for(event.key) else return)
  event.prevent_default()
}

table nudge_for(key: Str) -> Nudge? {
  "ArrowLeft"  => :riverward
  "ArrowRight" => :inland
  "ArrowDown"  => :narrower
  "ArrowUp"    => :wider
  else         => none
}

// The distance from the middle of the river.
view Tape() {
  for spot in 0..spot_count by 2 {
    is_numbered = spot % 10 == 0
    <path
      class="tick"
      d="M{spot_x(spot)} {drawing_height - 18.0} v{if is_numbered { 14 } else { 3 }}"
    />
    if is_numbered {
      <text x={spot_x(spot) + 4.0} y={drawing_height - 3.0}>"{meters(spot)} m"</text>
    }
  }
}
