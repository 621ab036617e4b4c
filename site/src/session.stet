// The learner's drill, which is saved in the browser and shared by its tabs.
import json
import storage
import ./rules/bank { Band }
import ./rules/drill { Drill }
import ./rules/site { Slot }

const storage_key = "waterline"

// Whether a hint or a run has been refused, and nothing new has been saved since.
pub var is_paused = false

// Whether work that this tab couldn't save has given way since her last step here.
pub var has_lost_work = false

// This stands in while nothing that can be read is saved.
var spare_drill = new_drill()
live saved = storage.slot(storage_key, @spare_drill)
live other_tabs = storage.watch(storage_key, on.outside_change: catch_up())

// What the browser held when this tab last tried to save, or caught up.
var known_text: Text? = none

// Whether the browser has yet to hold this tab's drill, at any stage of it.
var is_never_saved = true

pub live current = @saved.value
pub live is_unreadable = @saved.is_unreadable and @saved.found is none

fn new_seed() -> Int { Random.below(1_000_000_000) }
fn new_drill() -> Drill { Drill(new_seed()) }

// The first site is saved as soon as it shows, or a reload would swap it for another. A save that
// can't be read is left alone until she begins, since another version of the page may read it.
task keep_the_first_site { save_if_new() }

// The browser doesn't say when it has room again. Only a tab that she can see tries, so that one
// which she has left doesn't take the place of the drill that she's working on.
task save_once_there_is_room {
  run while @is_never_saved and @saved.has_failed

  loop {
    await sleep(1s)
    if Window.is_visible() { save_if_new() }
  }
}

pub fn save_if_new() {
  catch_up()
  if not @is_never_saved or @is_unreadable { return }
  @saved.set(@current)
  note_save()
}

// If the save is lost while the page is open, she mustn't get back a site that she has played.
task renew_the_spare {
  run while @saved.found is not none

  @spare_drill = new_drill()
}

pub fn place(slot: Slot, band: Band) { change(it => it.place(slot, band)) }
pub fn run_season() { save_or_refuse(it => it.run_season()) }
pub fn replant() { change(it => it.replant()) }
pub fn reset() { change(it => it.reset()) }
pub fn take_hint() { save_or_refuse(it => it.take_hint()) }

pub fn start_over() {
  @has_lost_work = false
  @is_never_saved = true
  @saved.set(new_drill())
  note_save()
}

pub fn move_on() {
  seed = new_seed()
  change(it => it.move_on(seed))
}

// The step is taken even if it can't be saved.
fn change<R: Owned>(step: pure fn(edit Drill) -> R) -> R {
  @has_lost_work = false
  catch_up()
  result = @saved.change(step)
  note_save()
  result
}

// A reload would bring back the earlier save, as if she'd never seen what this step shows. So if
// there is one and the step can't be saved, it's undone before anything is drawn.
fn save_or_refuse(step: pure fn(edit Drill)) {
  before = change(it => {
    newest = copy it
    step(edit it)
    newest
  })

  @is_paused = @saved.has_failed and @known_text is not none
  if @is_paused { @saved.change(it => it = before) }
}

fn note_save() {
  @known_text = Storage.get(:local, storage_key)
  if @saved.has_failed { return }
  @is_paused = false
  @is_never_saved = @saved.found is none
}

// A slot with unsaved work ignores other tabs, and can't save again once one of them has. Their
// save may record a hint or a run, so it's this tab's work that gives way. But a drill that was
// never saved is unknown to them, so it needn't give way to one that has nothing to lose.
pub fn catch_up() {
  text = Storage.get(:local, storage_key)
  if text == @known_text { return }
  @is_paused = false
  if not @saved.has_failed {
    @saved.read_again()
  } else if drill_in(text) is some(newer) and not (@is_never_saved and newer.is_untouched()) {
    if has_unsaved_work() and newer != @current { @has_lost_work = true }
    @is_never_saved = text is none
    @saved.set(newer)
  } else {
    @saved.set(@current)
  }

  note_save()
}

// The drill that a page would open with, or none if the text can't be read.
fn drill_in(text: Text?) -> Drill? { json.try_decode<Drill>(text else return new_drill()) }

// A save can fail and leave no work behind, as it does when a hint is refused.
fn has_unsaved_work() -> Bool {
  last_save = drill_in(@known_text) else return not @current.is_untouched()
  last_save != @current and not (last_save.is_untouched() and @current.is_untouched())
}
