// Finds a place for each species' name, above its band and clear of the other names.
import ../rules/bank { Band, Bank }
import ../rules/drill { Draft }
import ../rules/site { Site, Slot }
import ./scale { Layout, height_y, margin, plant_x, section_width, spot_at }

const letter_width = 9.5
const line_height = 20.0
const plant_height = 42.0

// The name is centered on x, with its baseline at y, and a line leads from it down to the foot.
pub data Label {
  slot: Slot,
  x: F64,
  y: F64,
  half_width: F64,
  height: F64,
  foot_x: F64,
  foot_y: F64,
}

pub fn place_labels(site: Site, bands: Draft, layout: Layout) -> List<Label> {
  var placed = List<Label>()
  for slot, order in site.orders {
    band = bands[slot] else continue
    var label = above_band(site.bank, band, slot, order.species.label, layout)

    // Names stack upward, and toward the river once they reach the top of the drawing.
    while placed.any(other => overlap(label, other)) {
      if label.y >= label.height + 2.0 { label.y -= 2.0 } else { label.x -= 2.0 }
    }

    placed.push(label)
  }

  placed
}

fn above_band(bank: Bank, band: Band, slot: Slot, name: Str, layout: Layout) -> Label {
  half_width = F64(name.size) * letter_width * layout.name_scale / 2.0
  height = line_height * layout.name_scale
  foot_x = (plant_x(band.first) + plant_x(band.last)) / 2.0
  foot_y = height_y(bank.ground[spot_at(foot_x)]) - plant_height + 6.0
  x = foot_x.clamp(margin + half_width, section_width - half_width)
  highest = bank.ground[spot_at(x - half_width)..=spot_at(x + half_width)].max() else 0
  Label { slot, x, y: height_y(highest) - plant_height, half_width, height, foot_x, foot_y }
}

fn overlap(a: Label, b: Label) -> Bool {
  (a.x - b.x).abs() < a.half_width + b.half_width and (a.y - b.y).abs() < a.height
}
