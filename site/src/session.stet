// The learner's drill, which is saved in the browser and shared by its tabs.
import storage
import ./rules/bank { Band }
import ./rules/drill { Drill }
import ./rules/site { Slot }

var first_drill = new_drill()
live saved = storage.slot("waterline", @first_drill)

pub live current = @saved.value

fn new_drill() -> Drill { Drill(Random.below(1_000_000_000)) }

pub fn place(slot: Slot, band: Band) { @saved.change(it => it.place(slot, band)) }
