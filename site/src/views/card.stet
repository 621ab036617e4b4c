// An order's card, with the tolerances that it's marked by.
import ../rules/site { Order, Slot }
import ./sprig { Sprig }
import ./units { meters }

pub view PlantCard(slot: Slot, order: Order) {
  species = order.species

  <article class="panel plant-card slot-{slot}">
    <header>
      <svg viewBox="-11 -41 22 42" aria-hidden="true"><Sprig form={species.form}/></svg>
      <div>
        <h3 class="species-name">{species.label}</h3>
        <p class="eyebrow">"Practice species"</p>
      </div>
    </header>
    <dl>
      <dt>"Survives flood"</dt>
      <dd>{limit_text(species.flood_weeks)}</dd>
      <dt>"Survives drought"</dt>
      <dd>{limit_text(species.dry_weeks)}</dd>
      <dt>"Roots reach"</dt>
      <dd>"{species.root_cm} cm down"</dd>
      <dt>"Needs a band"</dt>
      <dd>"{meters(order.width)} m or wider"</dd>
    </dl>
  </article>
}

fn limit_text(weeks: Int) -> Text { "{weeks.with_noun("week", "weeks")} in a row" }
