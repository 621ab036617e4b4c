// The bank itself, and the water that stands on it and in it.
import ../rules/bank { Band, Bank, Height, spot_count }
import ./scale { base_y, height_y, margin, plant_x, section_width, spot_width, spot_x }

const whole_bank = Band { first: 0, last: spot_count - 1 }

// The water is drawn first, right across, and shows faintly through the soil as the water table.
pub view Ground(bank: Bank, year: Size, week: Size) {
  live outline = ground_line(bank)

  for reach in reaches(bank) key reach.first {
    <Water reach={reach} level={bank.water_at(reach.first, year)[week]}/>
  }
  <path class="soil" d="{@outline} V{base_y} H{margin} Z"/>
  <path class="hatching" d={hatching(bank)}/>
  <path class="surface" d={@outline}/>
  if bank.hollow is some(hollow) {
    middle = (hollow.extent.first + hollow.extent.last) / 2
    <path class="clay" d="M{surface(bank, hollow.extent)}" transform="translate(0 4)"/>
    <text class="clay-label" x={plant_x(middle)} y={height_y(bank.ground[middle]) + 28.0}>
      "clay-lined hollow"
    </text>
  }
}

// An unseen strip along the ground's line, where a finger draws and doesn't scroll. The browser
// goes by the topmost thing that's touched, so this has to be drawn last.
pub view TracingStrip(bank: Bank) { <path class="tracing-strip" d={ground_line(bank)}/> }

fn ground_line(bank: Bank) -> Text {
  "M{margin} {height_y(bank.ground[0])} L{surface(bank, whole_bank)} H{section_width}"
}

// The parts of the bank that each follow one record.
fn reaches(bank: Bank) -> List<Band> {
  extent = bank.hollow?.extent else return [whole_bank]
  [
    Band { ..whole_bank, last: extent.first - 1 },
    extent,
    Band { ..whole_bank, first: extent.last + 1 },
  ]
}

view Water(reach: Band, level: Height) {
  (x, y, width) = (spot_x(reach.first), height_y(level), F64(reach.width()) * spot_width)

  <rect class="water" x={x} y={y} width={width} height={base_y - y}/>
  <rect class="waterline" x={x} y={y - 0.7} width={width} height="1.4"/>
}

fn surface(bank: Bank, part: Band) -> Text {
  part.spots().map(spot => "{plant_x(spot)} {height_y(bank.ground[spot])}").join(" L")
}

// Short strokes under the surface, which is how a surveyor's drawing marks earth.
fn hatching(bank: Bank) -> Text {
  var path = ""
  for spot in 1..spot_count {
    (y, before) = (height_y(bank.ground[spot]), height_y(bank.ground[spot - 1]))
    if y > base_y - 8.0 { continue }
    path.add("M{plant_x(spot)} {y} l5 8 M{spot_x(spot)} {(y + before) / 2.0} l3 5 ")
  }

  path
}
