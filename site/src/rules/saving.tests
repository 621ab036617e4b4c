fn with_a_hint(take drill: Drill) -> Drill {
  drill.take_hint()
  drill
}

test "a text is no save, one that can't be read, or a drill" {
  expect read_save(none) == :nothing and read_save("damaged") == :unreadable
  expect read_save(json.encode(Drill(1))) == :drill(Drill(1))
}

test "a drill that has been saved before gives way to anything but a save that can't be read" {
  saved = each(Drill(1), with_a_hint(Drill(1)))
  expect whose_work_wins(:drill(saved), false) == :saved_drill(saved)
  expect whose_work_wins(:nothing, false) == :new_drill
  expect whose_work_wins(:unreadable, false) == :own_drill
}

test "a drill that was never saved gives way only to work" {
  worked_on = with_a_hint(Drill(1))
  expect whose_work_wins(:drill(worked_on), true) == :saved_drill(worked_on)
  expect whose_work_wins(each(Save.nothing, :unreadable, :drill(Drill(1))), true) == :own_drill
}

test "an untouched drill is only work to lose if it took the place of some" {
  (untouched, worked_on) = (Drill(1), with_a_hint(Drill(1)))
  for no_work in [Save.nothing, :unreadable, :drill(untouched), :drill(Drill(2))] {
    expect has_unsaved_work(worked_on, no_work) and not has_unsaved_work(untouched, no_work)
  }

  expect has_unsaved_work(untouched, :drill(worked_on))
  expect not has_unsaved_work(worked_on, :drill(worked_on))
}
