import ../rules/builder { build_site }
import ../rules/samples { even_bank, hollow_bank, three_year_bank, three_year_hollow_bank }

// In June the river falls to 60 cm, and the hollow only to 90. Both peak at 140.
test "an explanation quotes each level that the diagnosis went by" {
  (habit, bank, belief) = each(
    (Habit.spring, even_bank(), "spring had been no wetter than June’s 60 cm."),
    (
      Habit.spring,
      hollow_bank(),
      "spring had been no wetter than June’s 60 cm (90 in the hollow).",
    ),
    (
      Habit.drawdown,
      hollow_bank(),
      "late summer had been no drier than June’s 60 cm (90 in the hollow).",
    ),
    (
      Habit.average,
      hollow_bank(),
      "the water had stayed at its average of 70 cm (89 in the hollow).",
    ),
    (Habit.peak, hollow_bank(), "the water had stayed at its peak of 140 cm."),
    (
      Habit.peak,
      three_year_bank(),
      "the water had stayed at its peak of 80, 90 and 100 cm in years 1, 2 and 3.",
    ),
    (
      Habit.average,
      three_year_hollow_bank(),
      "the water had stayed at its average of 68, 63 and 68 cm in years 1, 2 and 3 (71, 73 and 76 in the hollow).",
    ),
  )

  expect explanation(habit, bank, "Snipebell").starts_with("Snipebell would have held if {belief}")
}

test "any level that a habit imagines is quoted" (seed: u32, habit: Habit) {
  bank = build_site(seed, 1, :hollow).bank
  (believed, words) = (habit.misread(bank), explanation(habit, bank, "Snipebell"))
  quoted = words.replace("(", "").words().list().filter_map(word => word.to_int())
  for spot in [0, bank.hollow?.extent.first else panic("it has a hollow")] {
    for week, level in believed.water_at(spot, 0) {
      is_on_the_chart = level == bank.water_at(spot, 0)[week] or level == bank.rivers[0][week]
      expect is_on_the_chart or quoted.has(level)
    }
  }
}
