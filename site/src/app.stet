import widgets/dialog
import ./rules/site { order_count }
import ./season
import ./session
import ./views/card { PlantCard }
import ./views/coach { Coach }
import ./views/notebook { Notebook }
import ./views/sheet { Sheet }
import ./views/skills { Ready, Skills, Standing }

claim before session.start_over() { dialog.confirm returned true }

// Drill's claims only bind its methods, so nothing else may write over the saved drill.
claim never uses Storage.set except [
  session.save_if_never_saved,
  session.catch_up,
  session.place,
  session.take_hint,
  session.run_season,
  session.replant,
  session.reset,
  session.move_on,
  session.start_over,
]

view Page() {
  <div class="page">
    <header>
      <h1>"Planting by the Waterline"</h1>
      <Standing progress={season.standing.progress}/>
    </header>
    <main>
      if session.is_unreadable {
        <p class="alert warning" role="alert">
          "Your saved progress couldn’t be read, so this is a new drill. Working on it will replace "
          "what was saved."
        </p>
      }
      if session.has_lost_work {
        <p class="alert warning lost-work" role="alert">
          "Work that couldn’t be saved has been lost."
        </p>
      }
      if season.standing.progress.is_complete() { <Ready/> }
      <Sheet/>
      <div class="bench">
        for slot in 0..order_count { <PlantCard site={session.current.site} slot={slot}/> }
        <Coach/>
      </div>
      <div class="records">
        <Skills drill={season.standing}/>
        <Notebook entries={season.standing.notebook}/>
      </div>
    </main>
    <footer>
      <p>
        "Every plant here is a practice species. They and the sites are invented for this drill.  "
        "For a real planting, use local tolerances and more than one season’s record."
      </p>
      <button class="small ghost" on.click={ask_to_start_over()}>"Start over"</button>
    </footer>
    <dialog.ConfirmDialog/>
  </div>
}

action ask_to_start_over() {
  skip if running

  detail = "This erases your skills and your field notebook from this browser."
  if await dialog.confirm("Start over?", detail: detail, accept: "Erase", is_destructive: true) {
    session.start_over()
  }
}
