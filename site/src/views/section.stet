// The cross section of the bank, where bands are drawn.
import ../help
import ../pencil
import ../rules/bank { Spot, spot_count }
import ../rules/gesture { Nudge }
import ../rules/site { Site, order_count }
import ../season
import ../session
import ./gauge { Gauge }
import ./ground { Ground, TracingStrip }
import ./lanes { Lane }
import ./planting { Plantings }
import ./scale { Layout, base_y, margin, section_width, spot_at, spot_x }
import ./straightedge { Straightedge }
import ./units { meters }

var layout = layout_that_fits()

fn layout_that_fits() -> Layout {
  if Window.matches_media("(width < 32rem)") { :phone } else { :wide }
}

task follow_the_window {
  loop {
    await Window.wait_for(["resize"])
    @layout = layout_that_fits()
  }
}

pub view Section(site: Site) {
  <svg
    id="section"
    class="drawing section slot-{pencil.slot}"
    viewBox="{@layout.left} 0 {@layout.width()} {@layout.height()}"
    class.phone={@layout == :phone}
    class.marked={session.current.is_marked}
    style.--week-time="{season.week_time.ms()}ms"
    role="application"
    tabindex="0"
    aria-label="Cross section. Left and Right move the chosen band, and Up and Down change its width."
    on.pointerdown={press(event)}
    on.pointermove={pencil.move_to(event.id, spot_under(event))}
    on.pointerup={pencil.release(event.id)}
    on.pointercancel={pencil.cancel()}
    on.keydown={press_key(event)}
  >
    <text class="eyebrow" x={margin} y="20">"Cross section, on the same gauge"</text>
    <Gauge width={section_width}/>
    if pencil.band is some(band) {
      <Straightedge bank={site.bank} band={band} right={spot_x(band.last + 1)}/>
    }
    <Ground bank={site.bank} year={season.year} week={season.week}/>
    for slot, band in pencil.bands key slot {
      <Lane
        layout={@layout}
        site={site}
        slot={slot}
        band={band}
        is_chosen={slot == pencil.slot}
        shows_answer={help.shows_answer}
      />
    }
    <Plantings
      layout={@layout}
      site={site}
      bands={pencil.bands}
      chosen={pencil.slot}
      year={season.year}
      week={if session.current.is_marked { season.week } else { none }}
    />
    <Tape layout={@layout}/>
    if help.shows_answer {
      <text class="key" x={section_width - 6.0} y={base_y - 7.0}>
        "Boxes below show where each plant can live"
      </text>
    }
    if not session.current.is_marked { <TracingStrip bank={site.bank}/> }
  </svg>
}

fn spot_under(event: PointerEvent) -> Spot {
  spot_at(@layout.left + event.x * @layout.width() / event.width)
}

fn press(event: PointerEvent) {
  if event.button != 0 { return }
  pencil.press(
    event.id,
    spot_under(event),
    @layout.lane_at(event.y * @layout.height() / event.height),
  )
}

fn press_key(event: KeyEvent) {
  if event.key == "Escape" { return pencil.cancel() }
  if event.alt or event.ctrl or event.meta { return }
  pencil.nudge(nudge_for(event.key) else return)
  event.prevent_default()
}

table nudge_for(key: Str) -> Nudge? {
  "ArrowLeft"  => :riverward
  "ArrowRight" => :inland
  "ArrowDown"  => :narrower
  "ArrowUp"    => :wider
  else         => none
}

// The distance from the middle of the river.
view Tape(layout: Layout) {
  for spot in 0..spot_count by 2 {
    is_numbered = spot % 10 == 0
    <path
      class="tick"
      d="M{spot_x(spot)} {layout.lane_y(order_count) + 2.0} v{if is_numbered { 14 } else { 3 }}"
    />
    if is_numbered {
      <text x={spot_x(spot) + 4.0} y={layout.height() - 3.0}>"{meters(spot)} m"</text>
    }
  }
}
