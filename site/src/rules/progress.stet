// What the drill knows about the learner, and how that chooses her next site.
import json { Json }
import ./habit { Habit }

// Each hint includes those before it. A nudge says where to look, a count tallies the hard weeks
// for her band, and the answer shows the living ground.
pub table Hint | level: Int {
  unaided      | 0
  nudge        | 1
  count        | 2
  answer       | 3
}

pub Hint is Json

pub table stronger(hint: Hint) -> Hint {
  :unaided          => :nudge
  :nudge            => :count
  :count or :answer => :answer
}

table weaker(hint: Hint) -> Hint {
  :answer            => :count
  :count             => :nudge
  :nudge or :unaided => :unaided
}

// How the first try at a site went. A slip is a miss that no habit explains.
pub type Outcome = unaided | hinted | missed(Habit) | slipped
pub Outcome is Json

pub const sites_to_learn = 2
const habit_count = Habit.all.size

pub type Credits = Int where 0 <= it <= sites_to_learn

// `hint` is the one that's already open when a site for this skill begins.
pub data Skill { credits: Credits = 0, hint: Hint = :unaided }

pub fn Skill.is_learned(self) -> Bool {
  claim result == (@credits == 2)

  @credits == sites_to_learn
}

pub type Progress { skills: List<Skill> } where skills.size == habit_count

pub Progress is Json {
  version = 2
  fn upgrade(take old: ProgressV1) -> Progress { with_sixth_skill(old) }
}

// This is how it was saved before there was a skill for wet and dry years.
type ProgressV1 { skills: List<Skill> } where skills.size == 5
pub ProgressV1 is Json

// Opening a saved drill never adds or removes a credit.
fn with_sixth_skill(saved: ProgressV1) -> Progress {
  claim every place, habit in [Habit.average, :spring, :drawdown, :peak, :hollow] {
    result.skill(habit) == saved.skills[place]
  }

  claim result.skill(:latest) == Skill { credits: 0, hint: :unaided }

  Progress { skills: saved.skills + [Skill {}] }
}

pub fn Progress.new() -> Progress {
  claim every habit: Habit { result.skill(habit).credits == 0 }

  Progress { skills: List.filled(habit_count, Skill {}) }
}

pub fn Progress.skill(self, habit: Habit) -> Skill { @skills[Int(habit)] }
pub fn Progress.learned_count(self) -> Int { @skills.count(skill => skill.is_learned()) }

pub fn Progress.is_complete(self) -> Bool {
  claim result == every habit in Habit.all { @skill(habit).credits == 2 }

  @learned_count() == habit_count
}

// What a first try does to each skill. It touches only the focus, or else the habit that it caught.
// Hints recede a step with each success, and a habit that's caught brings them back.
pub spec fn takes_in(
  was: Progress,
  now: Progress,
  focus: Habit,
  outcome: Outcome,
  is_doubtful: Bool,
) -> Bool {
  every habit: Habit {
    (before, after) = (was.skill(habit), now.skill(habit))
    (lower, higher) = (max(before.hint.level - 1, 0), min(before.hint.level + 1, 3))
    match outcome {
      :unaided if habit == focus =>
        after.credits == min(before.credits + 1, 2) and after.hint.level == lower
      :hinted if habit == focus => after.credits == before.credits and after.hint.level == lower
      :slipped if habit == focus => after.credits == before.credits and after.hint.level == higher
      :missed(caught) if habit == caught => after.credits
          == (if is_doubtful and habit != focus { before.credits } else { 0 })
        and after.hint.level == max(higher, 2)
      else => after == before
    }
  }
}

// Takes in the first try at a site that was built against `focus`. A miss is doubtful if another
// habit explains it as well as the one that's named.
pub fn Progress.record(edit self, focus: Habit, outcome: Outcome, is_doubtful: Bool = false) {
  claim takes_in(old self, self, focus, outcome, is_doubtful)

  edit skill = @skills[Int(if outcome is :missed(habit) { habit } else { focus })]
  skill = match outcome {
    :unaided => Skill { credits: min(skill.credits + 1, sites_to_learn), hint: weaker(skill.hint) }
    :hinted => Skill { ..skill, hint: weaker(skill.hint) }
    :slipped => Skill { ..skill, hint: stronger(skill.hint) }
    :missed(habit) => Skill {
      credits: if is_doubtful and habit != focus { skill.credits } else { 0 },
      hint: if skill.hint == :unaided { :count } else { stronger(skill.hint) },
    }
  }
}

// The habit to build the next site against. The drill stays with one until she beats it unaided.
pub fn Progress.next_focus(self, focus: Habit, outcome: Outcome) -> Habit {
  claim if outcome is :missed(habit) { result == habit }
  claim if outcome is :hinted | :slipped { result == focus }

  // After an unaided success, she isn't sent to review, or kept on that skill, while another waits.
  claim every waiting: Habit {
    if outcome == :unaided and not @skill(waiting).is_learned() {
      not @skill(result).is_learned() and (result != focus or waiting == focus)
    }
  }

  match outcome {
    :missed(habit) => habit
    :hinted | :slipped => focus
    :unaided => @next_unlearned(focus)
  }
}

// Skills take turns, so a second success comes after other work. Once they're all learned, they go
// on taking turns as review.
fn Progress.next_unlearned(self, focus: Habit) -> Habit {
  in_turn = List.filled_by(habit_count, step => Habit.all[(Int(focus) + 1 + step) % habit_count])
  in_turn.first_where(habit => not @skill(habit).is_learned()) else in_turn[0]
}
