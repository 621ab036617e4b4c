const two_spells = [true, true, false, true, true, true, false]

test "a plant survives exactly its limit, and one easy week starts the count again" {
  expect fatal_week(two_spells, 3) is none
  expect fatal_week(two_spells, 2) == 5
  expect fatal_week(two_spells, 1) == 1
}

test "the longest spell is found, and the earlier one wins a tie" {
  expect longest_spell(two_spells) == Spell { start: 3, end: 6 }
  expect longest_spell([true, false, true]) == Spell { start: 0, end: 1 }
  expect longest_spell([false]).weeks() == 0
}

test "the spell that is reported agrees with the marking" (is_hard: List<Bool>) {
  limit = each(0..5)
  expect (longest_spell(is_hard).weeks() > limit) == (fatal_week(is_hard, limit) is not none)
}
