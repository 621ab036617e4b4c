import ./builder { habitual_plan }
import ./samples {
  average_plan, band, doubtful_plan, flood_site, record, spring_flood_plan, three_year_bank,
  three_year_site,
}
import ./traps { is_blamed_for_its_choice }

fn play(edit drill: Drill, take plan: Plan) {
  for slot, band in plan { drill.place(slot, band) }
  drill.run_season()
}

// A new drill whose first site is this one.
pub fn drill_at(site: Site, focus: Habit, progress: Progress) -> Drill {
  Drill { ..Drill(1), site, focus, next_focus: focus, progress }
}

fn credits(drill: Drill) -> Int {
  Habit.all.sum(habit => Int(drill.progress.skill(habit).credits))
}

test "someone who reads every site rightly learns all six skills in twelve sites" {
  var drill = Drill(3)
  for number in 1..=12 {
    expect drill.site.bank.year_count() == if number % 6 == 0 { 3 } else { 1 }
    expect not drill.progress.is_complete()
    play(edit drill, drill.site.answer)
    drill.move_on(drill.seed)
  }

  expect drill.progress.is_complete()
  expect drill.past_rivers.size == 16 and Set.of(drill.past_rivers).size == 16
}

test "someone with one habit is caught, kept on it, and never credited with that skill" {
  habit = each(Habit.all)
  var drill = Drill(each(1, 2, 3))
  for _ in 0..12 {
    play(edit drill, habitual_plan(habit, drill.site))
    drill.move_on(drill.seed)
  }

  expect drill.focus == habit and drill.strongest_hint == :answer
  expect drill.progress.skill(habit).credits == 0
}

// She goes by the river's record everywhere, and takes the first ground that seems to have room.
fn plan_by_the_river_alone(site: Site) -> Plan {
  believed = Habit.hollow.misread(site.bank)
  site.orders.map(order => {
    room = believed.living_ground(order.species).first_where(it => it.width() >= order.width)
    first = room?.first else 0
    band(first, first + order.width - 1)
  })
}

test "someone who never reads a hollow's record isn't credited with reading it" {
  var drill = Drill(each(1, 2, 3))
  for _ in 0..10 {
    is_hollow_site = drill.focus == :hollow
    play(
      edit drill,
      if is_hollow_site { plan_by_the_river_alone(drill.site) } else { drill.site.answer },
    )
    expect drill.progress.skill(:hollow).credits == 0
    drill.move_on(drill.seed)
  }

  expect drill.focus == :hollow
}

// She starts each band at the edge that her habit reads rightly, and never looks for the other.
fn plan_from_the_safe_side(habit: Habit, site: Site) -> Plan {
  site.orders.map(order => {
    ground = site.bank.widest_living_ground(order.species) else panic("every site has an answer")
    width = (habit.choice(site.bank, order) else ground).width()
    if habit == :drawdown {
      band(ground.first, min(ground.first + width - 1, 59))
    } else {
      band(max(ground.last - width + 1, 0), ground.last)
    }
  })
}

test "someone who only reads one edge isn't credited with the spring flood or the summer low" {
  habit = each(Habit.spring, :drawdown)
  for seed in 1..=20 {
    var drill = Drill { ..Drill(1), site: build_site(seed, 1, habit), focus: habit }
    play(edit drill, plan_from_the_safe_side(habit, drill.site))
    expect credits(drill) == 0
  }
}

test "a replay, a second press and a hinted answer earn nothing" {
  var drill = Drill(3)
  play(edit drill, habitual_plan(:average, drill.site))
  drill.replant()
  play(edit drill, drill.site.answer)
  drill.run_season()
  expect drill.is_replay() and drill.runs == 2
  drill.move_on(drill.seed)
  play(edit drill, drill.site.answer)
  expect credits(drill) == 0
  expect drill.notebook.map(entry => entry.outcome) == [:missed(:average), :hinted]
}

test "after a reset, hints come one at a time again, and the strongest is never forgotten" {
  var drill = Drill(3)
  for _ in 0..2 { drill.take_hint() }
  drill.reset()
  for (on_show, had) in [(0, 2), (1, 2), (2, 2), (3, 3), (3, 3)] {
    expect drill.hint_on_show().level == on_show and drill.strongest_hint.level == had
    drill.take_hint()
  }
}

test "her hints are saved under the names that every version of the page reads" {
  var drill = Drill(3)
  for _ in 0..2 { drill.take_hint() }
  drill.reset()
  expect json.encode(drill)
    .contains(`"hint":"count","lesser_hint":"unaided","opened_with":"unaided"`)
}

test "an unfinished plan can't be run or skipped, and a narrow band is refused" {
  var drill = Drill(3)
  drill.place(0, drill.site.answer[0])
  drill.place(1, drill.site.answer[1])
  drill.place(2, Band { first: 5, last: 5 })
  drill.run_season()
  drill.move_on(drill.seed)
  expect drill.number == 1 and drill.runs == 0
}

test "bands and hints are fixed once the season has run" {
  var drill = Drill(3)
  play(edit drill, drill.site.answer)
  drill.place(0, Band { first: 0, last: 59 })
  drill.take_hint()
  expect drill.outcome() == Outcome.unaided and credits(drill) == 1
}

test "the seasons that she has seen are saved, and a drill that was saved without them goes on" {
  var drill = Drill(3)
  play(edit drill, drill.site.answer)
  older = json.encode(drill).replace(`,"past_rivers":[]`, "")
  expect not older.contains("past_rivers")

  var loaded = json.decode<Drill>(older)
  expect loaded == drill
  loaded.move_on(loaded.seed)
  expect json.decode<Drill>(json.encode(loaded)).past_rivers == drill.site.bank.rivers
}

test "a saved drill is refused if its site doesn't test its focus" {
  saved = json.encode(Drill { ..Drill(3), site: flood_site() })
  expect json.try_decode<Drill>(saved.replace("average", "spring")) is not none
  expect json.try_decode<Drill>(saved.replace("average", "hollow")) is none
}

test "a saved drill still opens if its habit loses only a band's first and last plants there" {
  // Overlooking the spring flood puts Snipebell on spots 29 to 31, and it lives on this hummock.
  var bank = flood_site().bank
  bank.ground[30] = 111
  site = Site.of("Sample Bank", bank, flood_site().orders) else panic("it has an answer")
  plan = habitual_plan(:spring, site)
  expect plan[2] == band(29, 31) and not site.accepts(plan) and diagnose(site, plan) is none

  drill = drill_at(site, :spring, Progress())
  expect json.try_decode<Drill>(json.encode(drill)) == drill
}

test "a saved drill is refused if its three years are for another skill, or one of them is enough" {
  saved = json.encode(drill_at(three_year_site(), :latest, Progress()))
  expect json.try_decode<Drill>(saved) is not none
  expect json.try_decode<Drill>(saved.replace("latest", "average")) is none

  // With no dry spring in year 2, year 1 sets both of the sedge's edges.
  var bank = three_year_bank()
  (dry, mild) = (bank.rivers[1], record([(24, 60), (6, 90)]))
  bank.rivers[1] = mild
  expect suits_a_saved_site(Habit.latest, three_year_site(bank: bank))
  easier = saved.replace(json.encode(dry), json.encode(mild)).replace(`"last":35`, `"last":40`)
  expect json.decode<Drill>(easier) fails json.Error { path: "", .. }
}

test "a miss that two habits explain resets only the one that's named, and a replay resets neither" {
  var drill = Drill { ..Drill(3), site: flood_site() }
  for habit in Habit.all { drill.progress.record(habit, :unaided) }

  play(edit drill, average_plan)
  expect Habit.all.map(habit => drill.progress.skill(habit).credits) == [0, 1, 1, 1, 1, 1]

  drill.replant()
  play(edit drill, spring_flood_plan)
  expect drill.outcome() == Outcome.missed(:spring) and credits(drill) == 5
}

test "a miss that two habits explain equally costs the named skill only at its own site" {
  focus = each(Habit.average, :drawdown)
  var drill = Drill { ..Drill(3), site: flood_site(), focus }
  for habit in [Habit.average, :drawdown, :drawdown] { drill.progress.record(habit, :unaided) }

  play(edit drill, doubtful_plan)
  expect drill.notebook.map(entry => entry.outcome) == [:missed(:drawdown)]
  expect drill.progress.skill(:drawdown).credits == if focus == :drawdown { 0 } else { 2 }
  expect drill.progress.skill(:average).credits == 1
  drill.move_on(drill.seed)
  expect drill.focus == :drawdown and drill.strongest_hint == :count
}

type Step =
  | plant_rightly
  | plant_by_habit
  | misplace_one(Habit)
  | take_hint
  | replant
  | reset
  | move_on

type Steps = List<Step> where it.size <= 24

// The site's answer, but for the first band that the habit would get wrong.
fn plan_with_one_miss(habit: Habit, site: Site) -> Plan {
  var plan = site.answer
  if site.orders.find_where(order => is_blamed_for_its_choice(habit, site.bank, order))
      is some(slot) {
    plan[slot] = habitual_plan(habit, site)[slot]
  }

  plan
}

fn is_a_tie(site: Site, plan: Plan) -> Bool {
  counts = Habit.all
    .map(habit => [0, 1, 2].count(slot => habit.explains(site.bank, site.orders[slot], plan[slot])))
    .sorted()
  counts[4] == counts[5]
}

// Going back through the notebook, it's the unaided sites since the habit was last caught at its
// own site, or with no tie. `ties` has the numbers of the sites where habits tied.
fn credits_in_notebook(entries: [Entry], ties: [Int], habit: Habit) -> Int {
  var found = 0
  for entry in reverse entries {
    if entry.outcome == :missed(habit) and (entry.focus == habit or not ties.has(entry.number)) {
      break
    }

    if entry.outcome == :unaided and entry.focus == habit { found += 1 }
  }

  min(found, 2)
}

test "whatever she does, her skills match her notebook and the drill reloads" (
  seed: u32,
  first: Habit,
  steps: Steps,
) {
  // She starts at any skill, or these few steps would seldom reach the last.
  var drill = drill_at(build_site(seed, 1, first), first, Progress())
  var has_replanted = false, ties = List<Int>(), on_arrival = drill.strongest_hint
  for step in steps {
    (number, was_marked) = (drill.number, drill.is_marked)
    match step {
      :plant_rightly => play(edit drill, drill.site.answer)
      :plant_by_habit => play(edit drill, habitual_plan(drill.focus, drill.site))
      :misplace_one(habit) => play(edit drill, plan_with_one_miss(habit, drill.site))
      :take_hint => drill.take_hint()
      :replant => drill.replant()
      :reset => drill.reset()
      :move_on => drill.move_on(drill.seed)
    }

    if drill.is_marked
        and drill.runs == 1
        and drill.plan() is some(plan)
        and is_a_tie(drill.site, plan) {
      ties.push(number)
    }

    // A reset finds the hint that she arrived with, even in a save that didn't keep it.
    if drill.number != number { on_arrival = drill.strongest_hint }
    if step == :reset { expect drill.hint_on_show() == on_arrival }
    var older = Drill { ..drill, opened_with: none, weaker_on_show: none }
    older.reset()
    expect older.hint_on_show() == on_arrival

    has_replanted =
      drill.number == number and (has_replanted or (was_marked and step is :replant | :reset))
    expect drill.is_replay() == has_replanted
    expect json.try_decode<Drill>(json.encode(drill)) == drill
    for habit in Habit.all {
      expect drill.progress.skill(habit).credits == credits_in_notebook(drill.notebook, ties, habit)
    }
  }
}
