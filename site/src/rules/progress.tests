test "hints come with a habit, grow if it persists, and recede a step at a time" {
  var progress = Progress(), hints = List<Hint>()
  for outcome in [Outcome.missed(:spring), :missed(:spring), :hinted, :hinted, :hinted] {
    progress.record(:spring, outcome)
    hints.push(progress.skill(:spring).hint)
  }

  expect hints == [:count, :answer, :count, :nudge, :unaided]
  expect progress.skill(:spring).credits == 0
}

test "a skill takes two unaided sites, and is lost if its habit comes back anywhere" {
  var progress = Progress()
  progress.record(:peak, :unaided)
  expect not progress.skill(:peak).is_learned()
  progress.record(:peak, :unaided)
  progress.record(:peak, :slipped)
  expect progress.skill(:peak) == Skill { credits: 2, hint: :nudge }
  expect progress.learned_count() == 1
  progress.record(:hollow, :missed(:peak))
  expect progress.learned_count() == 0 and progress.skill(:hollow) == Skill {}
}

test "skills take turns, and a learned one is passed over" {
  var progress = Progress()
  expect progress.next_focus(:hollow, :unaided) == :latest
  expect progress.next_focus(:latest, :unaided) == :average
  progress.record(:average, :unaided)
  progress.record(:average, :unaided)
  expect progress.next_focus(:latest, :unaided) == :spring
  expect progress.next_focus(:hollow, :hinted) == :hollow
  expect progress.next_focus(:hollow, :missed(:average)) == :average
}
