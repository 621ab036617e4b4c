// The cross section of the bank.
import ../rules/bank { spot_count }
import ../rules/site { Site }
import ./gauge { Gauge }
import ./ground { Ground }
import ./scale { drawing_height, margin, section_width, spot_x }
import ./units { meters }

pub view Section(site: Site) {
  <svg
    class="drawing section"
    viewBox="0 0 {section_width} {drawing_height}"
    role="img"
    aria-label="Cross section"
  >
    <text class="eyebrow" x={margin} y="20">"Cross section, on the same gauge"</text>
    <Gauge width={section_width}/>
    <Ground bank={site.bank} week={0}/>
    <Tape/>
  </svg>
}

// The distance from the middle of the river.
view Tape() {
  for spot in 0..spot_count by 2 {
    is_numbered = spot % 10 == 0
    <path
      class="tick"
      d="M{spot_x(spot)} {drawing_height - 18.0} v{if is_numbered { 14 } else { 3 }}"
    />
    if is_numbered {
      <text x={spot_x(spot) + 4.0} y={drawing_height - 3.0}>"{meters(spot)} m"</text>
    }
  }
}
