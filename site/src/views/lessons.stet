// What the drill says about each habit.
import ../rules/bank { Bank }
import ../rules/habit { Habit, june_level, peak_level }

pub table skill_name(habit: Habit) -> Str {
  :average  => "Look past the average"
  :spring   => "Count the spring flood"
  :drawdown => "Follow the summer low"
  :peak     => "Let a brief peak pass"
  :hollow   => "Read a hollow’s own water"
}

pub table habit_name(habit: Habit) -> Str {
  :average  => "trusting the average level"
  :spring   => "overlooking the spring flood"
  :drawdown => "missing the summer low"
  :peak     => "fearing the highest water"
  :hollow   => "forgetting that a hollow stays wet"
}

// Why the habit explains a missed band. `bands` names those that it explains.
pub fn explanation(habit: Habit, bank: Bank, bands: Str) -> Text {
  belief = match habit {
    :average => "the water had stayed at its average all season"
    :spring => "spring had been no wetter than June’s {june_level(bank.river)} cm"
    :drawdown => "late summer had been no drier than June’s {june_level(bank.river)} cm"
    :peak => "the water had stayed at its peak of {peak_level(bank.river)} cm"
    :hollow => "the hollow had drained with the river"
  }

  "{bands} would have held if {belief}. {lesson(habit)}"
}

pub table lesson(habit: Habit) -> Str {
  :average  => "What decides is the longest flood and the longest drought, which an average hides."
  :spring   => "Count the weeks from March that the water stands above your lowest plant."
  :drawdown => "From your highest plant, measure the roots down and compare them with August."
  :peak     => "A plant can sit out a short flood, but high above it the roots may never reach water."
  :hollow   => "A hollow fills in a flood and seeps away slowly, so read its dashed line there."
}
