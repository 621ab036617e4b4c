// The learner's drill, which is saved in the browser and shared by its tabs.
import storage
import ./rules/bank { Band }
import ./rules/drill { Drill }
import ./rules/site { Slot }

// This stands in while nothing that can be read is saved.
var spare_drill = new_drill()
live saved = storage.slot("waterline", @spare_drill)

pub live current = @saved.value
pub live is_unreadable = @saved.is_unreadable and @saved.found is none

fn new_seed() -> Int { Random.below(1_000_000_000) }
fn new_drill() -> Drill { Drill(new_seed()) }

// The first site is saved as soon as it shows, or a reload would swap it for another. A save that
// can't be read is left alone until she begins, since another version of the page may read it.
task keep_the_first_site { save_if_new() }

pub fn save_if_new() {
  if @saved.found is none and not @saved.is_unreadable { @saved.set(@spare_drill) }
}

// If the save is lost while the page is open, she mustn't get back a site that she has played.
task renew_the_spare {
  run while @saved.found is not none

  @spare_drill = new_drill()
}

pub fn place(slot: Slot, band: Band) { @saved.change(it => it.place(slot, band)) }
pub fn run_season() { @saved.change(it => it.run_season()) }
pub fn replant() { @saved.change(it => it.replant()) }
pub fn take_hint() { @saved.change(it => it.take_hint()) }
pub fn start_over() { @saved.set(new_drill()) }

pub fn move_on() {
  seed = new_seed()
  @saved.change(it => it.move_on(seed))
}
