// What the drill says about each habit, and about ground that was left bare.
import ../rules/bank { Band, Bank, Height, Record }
import ../rules/habit { Habit, average_level, june_level, peak_level }
import ../rules/site { Order }
import ./units { extent_text }

pub table skill_name(habit: Habit) -> Str {
  :average  => "Look past the average"
  :spring   => "Count the spring flood"
  :drawdown => "Follow the summer low"
  :peak     => "Let a brief peak pass"
  :hollow   => "Read a hollow’s own water"
  :latest   => "Plan for wet and dry years"
}

pub table habit_name(habit: Habit) -> Str {
  :average  => "trusting the average level"
  :spring   => "overlooking the spring flood"
  :drawdown => "missing the summer low"
  :peak     => "fearing the highest water"
  :hollow   => "forgetting that a hollow stays wet"
  :latest   => "trusting the latest year"
}

// Why the habit explains a missed band. `bands` names those that it explains.
pub fn explanation(habit: Habit, bank: Bank, bands: Str) -> Text {
  belief = match habit {
    :average => "the water had stayed at its average of {level_text(bank, average_level)}"
    :spring => "spring had been no wetter than June’s {level_text(bank, june_level)}"
    :drawdown => "late summer had been no drier than June’s {level_text(bank, june_level)}"
    :peak => "the water had stayed at its peak of {level_text(bank, peak_level)}"
    :hollow => "the hollow had drained with the river"
    :latest => "every year had been like year 3"
  }

  "{bands} would have held if {belief}. {lesson(habit)}"
}

// A habit misreads each year by its own record, and a hollow too, so one figure may not do.
fn level_text(bank: Bank, level_of: fn(Record) -> Height) -> Text {
  levels = bank.rivers.map(level_of)
  in_hollow = (bank.hollow?.levels else bank.rivers).map(level_of)
  var text = "{listed(levels)} cm"
  if bank.has_three_years() { text.add(" in years 1, 2 and 3") }
  if in_hollow != levels { text.add(" ({listed(in_hollow)} in the hollow)") }
  text
}

fn listed(levels: [Height]) -> Text {
  if levels is [first, second, third] { "{first}, {second} and {third}" } else { "{levels[0]}" }
}

pub table lesson(habit: Habit) -> Str {
  :average  => "What decides is the longest flood and the longest drought, which an average hides."
  :spring   => "Count the weeks from March that the water stands above your lowest plant."
  :drawdown => "From your highest plant, measure the roots down and compare them with August."
  :peak     => "A plant can sit out a short flood, but high above it the roots may never reach water."
  :hollow   => "A hollow fills in a flood and seeps away slowly, so read its dashed line there."
  :latest   => "Find the longest flood and the longest drought in any year, and not just the latest."
}

// This is none unless the band lived but fell short.
pub fn shortfall_text(bank: Bank, order: Order, band: Band) -> Text? {
  ground = try order.ground_left_bare(bank, band)
  "{order.species.label} could have filled {extent_text(ground)}."
}
