// What the season showed, and what the drill will do about it.
import ../rules/drill { Drill }
import ../rules/habit { Habit }
import ../rules/progress { Outcome, sites_to_learn }
import ./lessons { explanation, habit_name, shortfall_text, skill_name }

pub view Debrief(drill: Drill, outcome: Outcome) {
  match outcome {
    :unaided | :hinted => {
      <h3>"Every name held"</h3>
      <p>"This site was built to catch the habit of {habit_name(drill.focus)}."</p>
    }
    :missed(habit) => {
      <h3>"This looks like {habit_name(habit)}"</h3>
      <p>{explanation(habit, drill.site.bank, explained_names(drill, habit))}</p>
      // Only a doubtful miss leaves the named skill with a credit after a first try.
      if is_in_notebook(drill, outcome) and drill.progress.skill(habit).credits > 0 {
        <p>"Another habit would explain this too, so your skill stands."</p>
      }
    }
    :slipped if every_plant_lived(drill) => <h3>"Every plant lived, but ground was left bare"</h3>
    :slipped => {
      <h3>"Not every plant made it"</h3>
      <p>
        "No one habit explains this. Check your lowest plant for flood, and your highest for drought."
      </p>
    }
  }
  for slot, order in drill.site.orders key slot {
    band = drill.bands[slot] else continue
    if shortfall_text(drill.site.bank, order, band) is some(text) { <p>{text}</p> }
  }
  <p class="consequence muted">{consequence(drill, outcome)}</p>
}

// Whether this is the verdict that her skills and her next site went by. A first try that an older
// page marked may have been given another.
fn is_in_notebook(drill: Drill, outcome: Outcome) -> Bool {
  not drill.is_replay() and drill.notebook.last()?.outcome == outcome
}

fn every_plant_lived(drill: Drill) -> Bool {
  every slot, order in drill.site.orders {
    drill.bands[slot] is some(band) and drill.site.bank.holds(order.species, band)
  }
}

fn explained_names(drill: Drill, habit: Habit) -> Text {
  var names = List<Text>()
  for slot, order in drill.site.orders {
    if drill.bands[slot] is some(band) and habit.explains(drill.site.bank, order, band) {
      names.push(order.species.label)
    }
  }

  if names.size == drill.site.orders.size { "All three" } else { names.join(" and ") }
}

fn consequence(drill: Drill, outcome: Outcome) -> Text {
  if drill.is_replay() { return "That was practice, so your skills haven’t changed." }
  if not is_in_notebook(drill, outcome) {
    return "This try stays in your notebook as it was first marked. The next site is for “{skill_name(drill.next_focus)}”."
  }

  skill = drill.progress.skill(drill.focus)
  name = skill_name(drill.focus)
  match outcome {
    :unaided if skill.is_learned() => "You’ve learned “{name}”."
    :unaided => "That’s {skill.credits} of {sites_to_learn} unaided sites for “{name}”."
    :hinted if skill.hint == :unaided =>
      "With a hint, it doesn’t count yet. The next site has none."
    :hinted => "With a hint, it doesn’t count yet. The next site has a lighter one."
    :missed(_) => "The next site is built so that this habit fails, and comes with hints."
    :slipped => "The next site is of the same kind, and comes with a hint."
  }
}
