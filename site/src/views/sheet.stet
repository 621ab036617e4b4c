// The survey sheet, which has the site's two drawings side by side.
import ../help
import ../session
import ./figures { Figures }
import ./nudges { Nudges }
import ./section { Section }
import ./tally { tally_text }
import ./transport { Transport }
import ./years { YearOnShow, YearTabs }

pub view Sheet() {
  live site = session.current.site

  <section class="panel sheet">
    <div class="title">
      <h2><span class="eyebrow">"Site {session.current.number} "</span>{@site.name}</h2>
      if @site.bank.has_three_years() { <YearTabs bank={@site.bank}/> }
    </div>
    <div class="drawings">
      <YearOnShow bank={@site.bank}/>
      <Section site={@site}/>
    </div>
    <div class="tools">
      if session.current.is_marked { <Transport bank={@site.bank}/> } else { <Nudges/> }
    </div>
    <Figures bank={@site.bank}/>
    <p class="sr-only" aria-live="polite">
      {help.counts.map(strain => tally_text(@site.bank, strain)).join(". ")}
    </p>
  </section>
}
