// The learner's drill, which is saved in the browser and shared by its tabs.
import json
import storage
import ./rules/bank { Band }
import ./rules/drill { Drill }
import ./rules/site { Slot }

const storage_key = "waterline"

// Whether a hint or a run has been refused, and nothing new has been saved since.
pub var is_paused = false

// This stands in while nothing that can be read is saved.
var spare_drill = new_drill()
live saved = storage.slot(storage_key, @spare_drill)
live other_tabs = storage.watch(storage_key, on.outside_change: catch_up())

// What the browser held when this tab last tried to save, or caught up.
var known_text: Text? = none

pub live current = @saved.value
pub live is_unreadable = @saved.is_unreadable and @saved.found is none

fn new_seed() -> Int { Random.below(1_000_000_000) }
fn new_drill() -> Drill { Drill(new_seed()) }

// The first site is saved as soon as it shows, or a reload would swap it for another. A save that
// can't be read is left alone until she begins, since another version of the page may read it.
task keep_the_first_site { save_if_new() }

pub fn save_if_new() {
  if @saved.found is none and not @saved.is_unreadable { @saved.set(@spare_drill) }
}

// If the save is lost while the page is open, she mustn't get back a site that she has played.
task renew_the_spare {
  run while @saved.found is not none

  @spare_drill = new_drill()
}

pub fn place(slot: Slot, band: Band) { change(it => it.place(slot, band)) }
pub fn run_season() { save_or_refuse(it => it.run_season()) }
pub fn replant() { change(it => it.replant()) }
pub fn reset() { change(it => it.reset()) }
pub fn take_hint() { save_or_refuse(it => it.take_hint()) }

pub fn start_over() {
  @saved.set(new_drill())
  note_save()
}

pub fn move_on() {
  seed = new_seed()
  change(it => it.move_on(seed))
}

// The step is taken even if it can't be saved.
fn change<R: Owned>(step: pure fn(edit Drill) -> R) -> R {
  catch_up()
  result = @saved.change(step)
  note_save()
  result
}

// A reload would bring back the earlier save, as if she'd never seen what this step shows. So if
// there is one and the step can't be saved, it's undone before anything is drawn.
fn save_or_refuse(step: pure fn(edit Drill)) {
  before = change(it => {
    newest = copy it
    step(edit it)
    newest
  })

  @is_paused = @saved.has_failed and @known_text is not none
  if @is_paused { @saved.change(it => it = before) }
}

fn note_save() {
  @known_text = Storage.get(:local, storage_key)
  if not @saved.has_failed { @is_paused = false }
}

// A slot with unsaved work ignores other tabs, and can't save again once one of them has. Their
// save may record a hint or a run, so it's this tab's work that gives way.
pub fn catch_up() {
  text = Storage.get(:local, storage_key)
  if text == @known_text { return }
  @is_paused = false
  if @saved.has_failed {
    @saved.set(match text {
      some(newer) => json.try_decode<Drill>(newer) else @current
      none => new_drill()
    })
  }

  note_save()
}
