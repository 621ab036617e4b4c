// Decides what help is on show. Apart from the debrief, all of it follows the hint that's saved in
// the drill, so nothing can help her without the drill knowing.
import ./pencil
import ./rules/bank { Stress }
import ./rules/habit { Habit }
import ./rules/progress { Hint }
import ./rules/strain { Strain, worst_strain }
import ./season
import ./session

live level = session.current.hint_on_show().level

live shows_counts = season.is_revealed or @level >= Hint.count.level
pub live shows_answer = season.is_revealed or @level >= Hint.answer.level

// The longest flood and drought in the chosen band.
pub live counts: List<Strain> = if @shows_counts and pencil.band is some(band) {
  Stress.all.map(
    stress => worst_strain(session.current.site.bank, pencil.order.species, band, stress)
  )
} else {
  []
}

// The habit whose part of the record is picked out.
pub live spotlight: Habit? = if season.is_revealed
    and session.current.outcome() is some(:missed(habit)) {
  habit
} else if @level >= Hint.nudge.level {
  session.current.focus
} else {
  none
}
