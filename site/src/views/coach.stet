// Says what to do next, and has the buttons that do it.
import ../late_skip
import ../pencil
import ../preview
import ../rules/progress { Hint }
import ../season
import ../session
import ./debrief { Debrief }
import ./lessons { lesson, skill_name }

pub view Coach() {
  <section class="panel coach" tabindex="-1" aria-label="Coach">
    <div class="words" aria-live="polite">
      if season.is_revealed and session.current.outcome() is some(outcome) {
        <Debrief drill={session.current} outcome={outcome}/>
      } else if session.current.is_marked {
        <h3>"Watch the names"</h3>
        <p>"A name holds while all of its plants live, and fades as they’re lost."</p>
      } else {
        <Briefing/>
      }
    </div>
    if session.is_paused {
      <p class="alert warning" role="alert">
        "This browser can’t save just now, so hints and runs are paused. Free some space and try again."
      </p>
    }
    <div class="actions" on.pointerdown={late_skip.note_press()}>
      if season.is_revealed or not session.current.is_marked {
        <DebriefButton class="reset" on.press={reset()}>"Reset site"</DebriefButton>
      }
      if season.is_revealed {
        <DebriefButton on.press={replant()}>"Replant for practice"</DebriefButton>
        <DebriefButton class="primary" on.press={move_on()}>"Next site"</DebriefButton>
      } else if session.current.is_marked {
        <button on.click={season.skip_to_end()}>"Skip to the end"</button>
      } else {
        <PlantingActions/>
      }
    </div>
  </section>
}

// A button that may appear where "Skip to the end" was.
view DebriefButton(children: view(), on.press, ...button) {
  <button ... on.click={if late_skip.is_meant(event) { on.press() }}>
    children()
  </button>
}

// The site's skill is only named along with a hint, since its name says where to look.
view Briefing() {
  drill = session.current
  hint = drill.hint_on_show()

  if hint == :unaided {
    <h3>"Where will each plant live?"</h3>
    <p>
      "Choose a plant, and drag along the bank to mark its band. Water above its ground is a "
      <b class="flood">"flood"</b>
      ". Water below the tips of its roots is a "
      <b class="drought">"drought"</b>
      "."
      if not drill.site.bank.has_three_years() {
        " Every plant in the band has to last the season."
      }
    </p>
  } else {
    <h3>"Hint: {skill_name(drill.focus)}"</h3>
    <p>"{lesson(drill.focus)} {hint_guide(hint)}"</p>
  }
  if drill.site.bank.has_three_years() {
    <p>"Every plant must last " <b>"all three years"</b> ". Winter ends any flood or drought."</p>
  }
  if drill.site.orders.first_where(it => it.fills_ground) is some(order) {
    <p>
      "{order.species.label} needs " <b>"all of its widest ground"</b>
      ": the widest unbroken stretch where it can live, with at most 0.5 m left bare at each end."
    </p>
  }
  <p class="muted">
    {stakes(drill.is_replay(), drill.strongest_hint, hint, drill.site.bank.has_three_years())}
  </p>
}

table hint_guide(hint: Hint) -> Str {
  :unaided or :nudge => ""
  :count             => "Draw a band, and the record will count its hard weeks for you."
  :answer            => "The boxes under the bank show the living ground. Try a band in and out of one."
}

// This goes by the hint that she has had, even if a reset has put it away.
table stakes(is_replay: Bool, had: Hint, on_show: Hint, has_three_years: Bool) -> Str {
  true  | _        | _        | false => "You’ve seen this season, so this is just practice."
  true  | _        | _        | true  => "You’ve seen these seasons, so this is just practice."
  false | :unaided | _        | _     => "This site is fresh, so it counts if you take no hint."
  false | _        | :unaided | _     => "You’ve had a hint, so this site won’t count toward the skill."
  false | _        | _        | _     => "With a hint, this site won’t count toward the skill."
}

view PlantingActions() {
  live unplaced = session.current.bands.find_where(band => band is none)

  if session.current.hint_on_show() != :answer {
    // A double click takes just one hint.
    <button on.click={if event.click_count <= 1 { session.take_hint() }}>
      if session.current.hint_on_show() == :unaided { "Take a hint" } else { "More help" }
    </button>
  }
  if session.current.is_replay() {
    <button on.click={move_on()}>"Next site"</button>
  }
  if @unplaced is some(slot) and session.current.bands[pencil.slot] is not none {
    <button
      class="primary"
      on.click={
        pencil.choose(slot)
        return_to_bank()
      }
    >
      "Next plant"
    </button>
  } else {
    <button class="primary" disabled={@unplaced is not none} on.click={run()}>
      if session.current.site.bank.has_three_years() { "Run the seasons" } else { "Run the season" }
    </button>
  }
}

fn run() {
  season.run()
  if not session.is_paused { Window.scroll_into_view("section") }
}

fn replant() {
  session.replant()
  return_to_bank()
}

fn reset() {
  session.reset()
  preview.show_opening()
  return_to_bank()
}

fn move_on() {
  session.move_on()
  return_to_bank()
}

fn return_to_bank() { Window.focus("section") }
