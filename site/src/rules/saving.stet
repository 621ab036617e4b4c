// Whose work wins, when a tab's last save has failed and what the browser holds then changes.
import json
import ./drill { Drill }

// What the browser holds.
pub type Save = nothing | unreadable | drill(Drill)

pub fn read_save(text: Str?) -> Save {
  :drill(json.try_decode<Drill>(text else return :nothing) else return :unreadable)
}

// The drill that the tab goes on with.
pub type Winner = own_drill | saved_drill(Drill) | new_drill

// Another tab's save may record a hint or a run, so as a rule it's this tab's work that gives way.
// But a drill that was never saved is unknown to the others, so it needn't give way to a save that
// has nothing to lose.
pub fn whose_work_wins(save: Save, is_never_saved: Bool) -> Winner {
  match save {
    :unreadable => :own_drill
    :nothing if is_never_saved => :own_drill
    :nothing => :new_drill
    :drill(saved) if is_never_saved and saved.is_untouched() => :own_drill
    :drill(saved) => :saved_drill(saved)
  }
}

// A save can fail and leave no work behind, as it does when a hint is refused.
pub fn has_unsaved_work(own: Drill, last_save: Save) -> Bool {
  match last_save {
    :drill(saved) if not saved.is_untouched() => own != saved
    else => not own.is_untouched()
  }
}
