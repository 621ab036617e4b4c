// An order's card, with the tolerances that it's marked by.
import ../pencil
import ../rules/bank { Bank, Loss }
import ../rules/site { Site, Slot }
import ../season
import ./lessons { shortfall_text }
import ./sprig { Sprig }
import ./units { extent_text, ground_text, in_year, meters }

pub view PlantCard(site: Site, slot: Slot) {
  order = site.orders[slot]
  species = order.species

  <article class="panel plant-card slot-{slot}" class.chosen={slot == pencil.slot}>
    <header>
      <svg viewBox="-11 -41 22 42" aria-hidden="true"><Sprig form={species.form}/></svg>
      <div>
        <h3 class="species-name">
          <button class="plain" aria-pressed={slot == pencil.slot} on.click={pencil.choose(slot)}>
            {species.label}
          </button>
        </h3>
        <p class="eyebrow">"Practice species"</p>
      </div>
    </header>
    <dl>
      <dt>"Survives flood"</dt>
      <dd>{limit_text(species.flood_weeks)}</dd>
      <dt>"Survives drought"</dt>
      <dd>{limit_text(species.dry_weeks)}</dd>
      <dt>"Roots reach"</dt>
      <dd>"{species.root_cm} cm down"</dd>
      if order.fills_ground {
        <dt>"Needs"</dt>
        <dd class="long">"all of its widest ground"</dd>
      } else {
        <dt>"Needs a band"</dt>
        <dd>"{meters(order.width)} m or wider"</dd>
      }
    </dl>
    <div class="notes">
      <p class="placement" aria-live="polite">
        if pencil.bands[slot] is some(band) {
          "{extent_text(band)}, {ground_text(site.bank, band)}"
        } else {
          "No band yet"
        }
      </p>
      if season.is_revealed and pencil.bands[slot] is some(band) {
        losses = site.bank.losses(species, band)
        <p class="fate" class.missed={not losses.is_empty()}>
          counts = fate_counts(site.bank, losses, band.width())
          for place, count in counts key place {
            <span>{count}</span>
            if place + 1 < counts.size { ", " }
          }
        </p>
        if shortfall_text(site.bank, order, band) is some(text) {
          <p class="fate missed">{text}</p>
        }
      }
    </div>
  </article>
}

fn limit_text(weeks: Int) -> Text { "{weeks.with_noun("week", "weeks")} in a row" }

fn fate_counts(bank: Bank, losses: [Loss], planted: Int) -> List<Text> {
  if losses.is_empty() { return ["All {planted} lived"] }
  var counts: List<Text> = ["{planted - losses.size} of {planted} lived"]
  for year in 0..bank.year_count() {
    drowned = losses.count(loss => loss.year == year and loss.cause == :flood)
    dried = losses.count(loss => loss.year == year and loss.cause == :drought)
    if drowned > 0 { counts.push("{drowned} drowned{in_year(bank, year)}") }
    if dried > 0 { counts.push("{dried} dried out{in_year(bank, year)}") }
  }

  counts
}
