// The survey sheet, which has the site's two drawings side by side.
import ../help
import ../season
import ../session
import ./chart { Chart }
import ./figures { Figures }
import ./nudges { Nudges }
import ./section { Section }
import ./tally { tally_text }
import ./transport { Transport }

pub view Sheet() {
  live site = session.current.site

  <section class="panel sheet">
    <h2><span class="eyebrow">"Site {session.current.number} "</span>{@site.name}</h2>
    <div class="drawings">
      <Chart bank={@site.bank} year={season.year}/>
      <Section site={@site}/>
    </div>
    <div class="tools">
      if session.current.is_marked { <Transport/> } else { <Nudges/> }
    </div>
    <Figures bank={@site.bank}/>
    <p class="sr-only" aria-live="polite">{help.counts.map(tally_text).join(". ")}</p>
  </section>
}
