// A spell is an unbroken run of hard weeks. These functions take a Bool for each week of the
// season, which is true if that week was hard on the plant.

// The weeks from `start` up to, but not including, `end`.
pub data Spell { start: Size, end: Size } where start <= end

pub fn Spell.weeks(self) -> Size { @end - @start }

// Whether `week` and the `limit` weeks before it were all hard.
pub spec fn outlasts(is_hard: [Bool], limit: Int, week: Int) -> Bool {
  limit <= week < is_hard.size and every earlier in week - limit..=week { is_hard[earlier] }
}

// The first week in which a spell has gone on for more than `limit` weeks.
pub fn fatal_week(is_hard: [Bool], limit: Size) -> Size? {
  claim if result is some(week) { outlasts(is_hard, limit, week) }
  claim every week in 0..(result else is_hard.size) { not outlasts(is_hard, limit, week) }

  var start = 0
  for week in 0..is_hard.size {
    invariant start == 0 or not is_hard[start - 1]
    invariant every earlier in start..week { is_hard[earlier] }

    if not is_hard[week] { start = week + 1 } else if week - start == limit { return week }
  }

  none
}

// The earliest of the longest spells, which is empty if no week was hard.
pub fn longest_spell(is_hard: [Bool]) -> Spell {
  claim result.end <= is_hard.size
  claim every week in result.start..result.end { is_hard[week] }
  claim every limit: Size {
    (result.weeks() > limit) == any week in 0..is_hard.size { outlasts(is_hard, limit, week) }
  }

  var longest = Spell { start: 0, end: 0 }, start = 0
  for week in 0..is_hard.size {
    invariant start == 0 or not is_hard[start - 1]

    if not is_hard[week] {
      start = week + 1
    } else if week + 1 - start > longest.weeks() {
      longest = Spell { start, end: week + 1 }
    }
  }

  longest
}
