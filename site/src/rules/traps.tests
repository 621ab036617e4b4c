import ./samples { band, even_bank, hollow_bank }

test "a habit is blamed for its choice only where that loses plants" {
  rush = Order { species: :pewter_rush, width: 4 }
  expect Habit.hollow.choice(hollow_bank(), rush) == band(39, 42)
  expect is_blamed_for_its_choice(Habit.hollow, hollow_bank(), rush)
  expect not is_blamed_for_its_choice(Habit.hollow, even_bank(), rush)
  expect not is_blamed_for_its_choice(Habit.spring, even_bank(), rush)
}
