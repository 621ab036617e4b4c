// Under the bank, each plant has a lane, so that bands that overlap can be told apart and moved.
import ../rules/bank { Band }
import ../rules/site { Site, Slot }
import ./scale { Layout, height_y, margin, plant_x, section_width, spot_width, spot_x }

pub view Lane(
  layout: Layout,
  site: Site,
  slot: Slot,
  band: Band?,
  is_chosen: Bool,
  shows_answer: Bool,
) {
  (top, name) = (layout.lane_y(slot), site.orders[slot].species.label)
  middle = top + layout.lane_height / 2.0

  <g class="lane slot-{slot}" class.chosen={is_chosen}>
    <rect
      class="track"
      x={margin}
      y={top + 1.0}
      width={section_width - margin}
      height={layout.lane_height - 2.0}
    />
    if shows_answer {
      for ground in site.bank.living_ground(site.orders[slot].species) key ground.first {
        <rect
          class="living"
          x={spot_x(ground.first)}
          y={top + 1.0}
          width={F64(ground.width()) * spot_width}
          height={layout.lane_height - 2.0}
        />
      }
    }
    if band is some(placed) {
      (left, right) = (spot_x(placed.first), spot_x(placed.last + 1))
      (near, far) = (site.bank.ground[placed.first], site.bank.ground[placed.last])
      <path
        class="stakes"
        d="M{left} {middle} V{height_y(near)} M{right} {middle} V{height_y(far)}"
      />
      <rect
        class="band"
        x={left}
        y={middle - 2.0}
        width={F64(placed.width()) * spot_width}
        height="4"
      />
      <circle cx={plant_x(placed.first)} cy={middle} r={layout.handle_radius}/>
      <circle cx={plant_x(placed.last)} cy={middle} r={layout.handle_radius}/>
    } else if not shows_answer {
      <text x={margin + 6.0} y={middle}>
        if is_chosen { "Drag along the bank to plant {name}" } else { {name} }
      </text>
    }
  </g>
}
