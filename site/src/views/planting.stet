// The plants on the slope, and their names.
import ../rules/bank { Band, Bank, Spot }
import ../rules/drill { Draft }
import ../rules/site { Site, Slot }
import ../rules/species { Species }
import ./labels { NameLabel, place_names }
import ./scale { Layout, height_y, plant_x, units_per_cm }
import ./sprig { Sprig }

// `week` is how far that year's season has run, and is none while she's still planting.
pub view Plantings(
  layout: Layout,
  site: Site,
  bands: Draft,
  chosen: Slot,
  year: Size,
  week: Size?,
) {
  for label in place_names(site, bands, layout) key label.slot {
    band = bands[label.slot] else continue
    species = site.orders[label.slot].species
    lost = week.map(now => site.bank.lost_by(species, band, year, now)) else []
    <g class="planting slot-{label.slot}" class.chosen={label.slot == chosen}>
      for spot in band.spots() {
        <Plant bank={site.bank} species={species} spot={spot} is_lost={lost.has(spot)}/>
      }
      <Name label={label} species={species} lost_share={F64(lost.size) / F64(band.width())}/>
    </g>
  }
}

// Roots are drawn to the gauge's scale, but stems aren't.
view Plant(bank: Bank, species: Species, spot: Spot, is_lost: Bool) {
  ground = bank.ground[spot]

  <g class="plant" class.lost={is_lost} transform="translate({plant_x(spot)} {height_y(ground)})">
    <path class="roots" d={roots(F64(min(species.root_cm, ground)) * units_per_cm)}/>
    // Neighbors differ a little, so that a band looks grown and not stamped.
    <g transform="scale({if spot % 2 == 0 { 1 } else { -1 }} {0.8 + F64(spot * 7 % 5) * 0.05})">
      <g class="top"><Sprig form={species.form}/></g>
    </g>
  </g>
}

fn roots(depth: F64) -> Text {
  "M0 0 q2 {depth / 4.0} 0 {depth / 2.0} t0 {depth / 2.0} M1 {depth / 4.0} l-4 {depth / 8.0} M0 {depth / 2.0} l3 {depth / 8.0}"
}

// The first loss dims a name plainly, and the last leaves it gray, but still easy to read.
view Name(label: NameLabel, species: Species, lost_share: F64) {
  <g
    class="name"
    class.faded={lost_share > 0.0}
    opacity={if lost_share > 0.0 { 0.8 } else { 1.0 }}
    style.--gray="{if lost_share > 0.0 { 50.0 + 50.0 * lost_share } else { 0.0 }}%"
  >
    <path class="leader" d="M{label.x} {label.y + 6.0} L{label.foot_x} {label.foot_y}"/>
    <text class="species-name rimmed" x={label.x} y={label.y}>{species.label}</text>
  </g>
}
