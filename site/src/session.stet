// The learner's drill, which is saved in the browser and shared by its tabs. When a save fails and
// the tabs come to differ, rules/saving.stet says whose work wins.
import storage
import ./rules/bank { Band }
import ./rules/drill { Drill }
import ./rules/saving { has_unsaved_work, read_save, whose_work_wins }
import ./rules/site { Slot }

const storage_key = "waterline"

// Whether a hint or a run has been refused, and nothing new has been saved since.
pub var is_paused = false

// Whether work that this tab couldn't save has given way since her last step here.
pub var has_lost_work = false

// This stands in while nothing that can be read is saved.
var spare_drill = new_drill()
live saved = storage.slot(storage_key, @spare_drill)
live other_tabs = storage.watch(storage_key, on.outside_change: catch_up())

// What the browser held when this tab last tried to save, or caught up, and whether it has yet to
// hold this tab's drill, at any stage of it. Only `note_storage` changes these two.
var known_text: Text? = none
var is_never_saved = true

pub live current = @saved.value
pub live is_unreadable = @saved.is_unreadable and @saved.found is none

fn new_seed() -> Int { Random.below(1_000_000_000) }
fn new_drill() -> Drill { Drill(new_seed()) }

pub fn place(slot: Slot, band: Band) { change(it => it.place(slot, band)) }
pub fn run_season() { save_or_refuse(it => it.run_season()) }
pub fn replant() { change(it => it.replant()) }
pub fn reset() { change(it => it.reset()) }
pub fn take_hint() { save_or_refuse(it => it.take_hint()) }

pub fn move_on() {
  seed = new_seed()
  change(it => it.move_on(seed))
}

pub fn start_over() {
  @has_lost_work = false
  save(new_drill(), was_never_saved: true)
}

// The step is taken even if it can't be saved.
fn change<R: Owned>(step: pure fn(edit Drill) -> R) -> R {
  @has_lost_work = false
  catch_up()
  result = @saved.change(step)
  note_storage(was_never_saved: @is_never_saved)
  result
}

// A reload would bring back the earlier save, as if she'd never seen what this step shows. So if
// there is one and the step can't be saved, it's undone before anything is drawn.
fn save_or_refuse(step: pure fn(edit Drill)) {
  before_step = change(it => {
    unchanged = copy it
    step(edit it)
    unchanged
  })

  has_earlier_save = @known_text is not none
  @is_paused = @saved.has_failed and has_earlier_save
  if @is_paused { @saved.change(it => it = before_step) }
}

// Takes in whatever another tab has saved or cleared. A slot whose save has failed ignores other
// tabs, and can't save again once one of them has, so it has to be set to the winner.
pub fn catch_up() {
  text = Storage.get(:local, storage_key)
  if text == @known_text { return }
  @is_paused = false
  if not @saved.has_failed {
    @saved.read_again()
    return note_storage(was_never_saved: @is_never_saved)
  }

  match whose_work_wins(read_save(text), @is_never_saved) {
    :own_drill => save(@current, was_never_saved: @is_never_saved)
    :saved_drill(theirs) => give_way_to(theirs, was_never_saved: false)
    :new_drill => give_way_to(new_drill(), was_never_saved: true)
  }
}

fn give_way_to(winner: Drill, was_never_saved: Bool) {
  if has_unsaved_work(@current, read_save(@known_text)) and winner != @current {
    @has_lost_work = true
  }

  save(winner, was_never_saved: was_never_saved)
}

// The drill becomes this tab's, even if it can't be saved.
fn save(drill: Drill, was_never_saved: Bool) {
  @saved.set(drill)
  note_storage(was_never_saved: was_never_saved)
}

// This follows each read or save. A drill that was never saved stays so if this save failed too.
fn note_storage(was_never_saved: Bool) {
  @known_text = Storage.get(:local, storage_key)
  @is_never_saved = if @saved.has_failed { was_never_saved } else { @saved.found is none }
  if not @saved.has_failed { @is_paused = false }
}

// A save that can't be read is left alone until she begins, since another version of the page may
// read it.
pub fn save_if_never_saved() {
  catch_up()
  if @is_never_saved and not @is_unreadable { save(@current, was_never_saved: true) }
}

// The first site is saved as soon as it shows, or a reload would swap it for another.
task keep_the_first_site { save_if_never_saved() }

// The browser doesn't say when it has room again. Only a tab that she can see tries, so that one
// which she has left doesn't take the place of the drill that she's working on.
task save_once_there_is_room {
  run while @is_never_saved and @saved.has_failed

  loop {
    await sleep(1s)
    if Window.is_visible() { save_if_never_saved() }
  }
}

// If the save is lost while the page is open, she mustn't get back a site that she has played.
task renew_the_spare {
  run while @saved.found is not none

  @spare_drill = new_drill()
}
