// What session.stet does when the browser can't save.
import json
import random
import test_tabs { BrowserTab, css, open_blank_tab, open_tab, wait }
import ./driver {
  Step, coach_says, finish_site, no_bands, placements, plant, run_to_end, saved_drill, site_shown,
  take_step, work_shown,
}
import ./rules/drill { Drill }

with test_tabs

test "a site that she saw while nothing could be saved isn't set again after a reload" {
  set_time_limit(120s)
  tab = open_tab("/")
  take_step(tab, :run)
  tab.set_storage_full(true)
  tab.click("Next site")
  expect tab.has_text(css(".sheet h2"), "Site 2")
  second = site_shown(tab)
  tab.reload()
  tab.set_storage_full(false)
  _ = finish_site(tab)
  expect tab.has_text(css(".sheet h2"), "Site 2")
  expect site_shown(tab) != second
}

test "a site isn't called fresh after she has seen a hint or a run there that couldn't be saved" {
  tab = open_tab("/")
  tab.set_storage_full(true)
  take_step(tab, each(Step.take_hint, :run))
  has_seen = tab.count(css(".spotlight, .fate")) > 0
  tab.reload()
  expect tab.is_visible("This site is fresh, so it counts if you take no hint.") == not has_seen
}

fn shows_hint_or_run(tab: BrowserTab) -> Bool { tab.count(css(".spotlight, .transport")) > 0 }

fn river_shown(tab: BrowserTab) -> List<Int> {
  tab.texts(css(".figures p"))[0].replace(".", "").words().list().filter_map(word => word.to_int())
}

fn could_raise_a_skill(take drill: Drill) -> Bool {
  before = drill.progress.skill(drill.focus).credits
  drill.replant()
  for slot, band in copy drill.site.answer { drill.place(slot, band) }
  drill.run_season()
  drill.progress.skill(drill.focus).credits > before
}

// This draws its own steps, since a test with parameters can give both tabs the same dice.
test "whichever saves fail, the saved site can raise a skill just if she has seen no help there" {
  set_time_limit(120s)
  tabs = [open_tab("/"), open_tab("/")]
  var rng = random.new(each(1..=12)), spoiled = Set<List<Int>>()
  for _ in 0..10 {
    tab = tabs[rng.below(2)]
    tab.set_storage_full(rng.chance(0.5))
    take_step(tab, Step.all[rng.below(Step.all.size)])
    for either in tabs {
      if shows_hint_or_run(either) { spoiled.add(river_shown(either)) }
    }

    if rng.chance(0.2) { tab.reload() }
    drill = saved_drill(tab)
    expect could_raise_a_skill(drill)
      == not spoiled.has(drill.site.bank.rivers[0].map(it => Int(it)))
  }
}

const paused =
  "This browser can’t save just now, so hints and runs are paused. Free some space and try again."

test "a hint or a run that can't be saved shows nothing, and costs her nothing" {
  set_time_limit(120s)
  tab = open_tab("/")
  answer = saved_drill(tab).site.answer
  tab.set_storage_full(true)
  always(
    () => not shows_hint_or_run(tab),
    () => {
      tab.click("Take a hint")
      expect tab.is_visible(paused)
      plant(tab, answer)
      tab.click("Run the season")
      wait(10s)
    },
  )

  expect tab.is_visible(paused) and coach_says(tab)[0] == "Where will each plant live?"
  expect tab.count(css(".fate, .notebook tbody tr")) == 0

  tab.set_storage_full(false)
  if each(false, true) {
    tab.reload()
    plant(tab, answer)
  }

  run_to_end(tab)
  expect tab.texts(css(".credits"))[0] == "1 of 2" and not tab.is_visible(paused)
  expect tab.texts(css(".notebook tbody td:last-child")) == ["Held, unaided"]
}

test "more help and a practice run are refused too, and work once there's room" {
  tab = open_tab("/")
  for step in [Step.take_hint, :run, :replant] { take_step(tab, step) }
  (label, shown) = each(("More help", css(".tally")), ("Run the season", css(".transport")))
  for is_full in [true, true, false] {
    tab.set_storage_full(is_full)
    tab.click(label)
    expect tab.is_visible(paused) == is_full and (tab.count(shown) == 0) == is_full
  }

  expect tab.count(css(".living")) == 0
}

test "the page says that hints and runs are paused until either tab saves" {
  (tab, other) = (open_tab("/"), open_tab("/"))
  tab.set_storage_full(true)
  for label in ["Take a hint", "Wider"] { tab.click(label) }
  expect tab.is_visible(paused)
  tab.set_storage_full(false)
  take_step(each(tab, other), each(Step.plant_one, :start_over))
  expect not tab.is_visible(paused)
}

test "a tab with unsaved bands takes up another tab's hint, and can then run the season" {
  tab = open_tab("/")
  tab.set_storage_full(true)
  tab.click("Wider")
  var elsewhere = saved_drill(tab)
  elsewhere.take_hint()
  tab.store(:local, "waterline", json.encode(elsewhere), is_heard: each(false, true))
  take_step(tab, each(Step.look, :take_hint))
  tab.set_storage_full(false)
  take_step(tab, :run)
  expect saved_drill(tab).strongest_hint == :nudge and saved_drill(tab).runs == 1
}

test "clearing the storage under a paused tab starts a new drill, which saves" {
  tab = open_tab("/")
  first = site_shown(tab)
  tab.set_storage_full(true)
  for label in ["Wider", "Take a hint"] { tab.click(label) }
  tab.store(:local, "waterline", none)
  tab.set_storage_full(false)
  expect site_shown(tab) != first and not tab.is_visible(paused)
  tab.click("Take a hint")
  expect saved_drill(tab).strongest_hint == :nudge
}

test "a save that this page can't read still counts as an earlier save" {
  tab = open_tab("/")
  tab.store(:local, "waterline", "damaged")
  tab.set_storage_full(true)
  if each(false, true) { tab.reload() }
  tab.click("Take a hint")
  expect tab.is_visible(paused) and not shows_hint_or_run(tab)
}

const lost = "Work that couldn’t be saved has been lost."

fn open_with_storage_full() -> BrowserTab {
  tab = open_blank_tab()
  tab.set_storage_full(true)
  tab.visit("/")
  tab
}

test "a drill that was never saved outlasts the opening of a second tab, which shows it too" {
  set_time_limit(120s)
  tab = open_with_storage_full()
  for _ in 0..3 { _ = finish_site(tab) }
  work = work_shown(tab)
  tab.set_storage_full(false)
  other = open_tab("/")
  for reloads in [false, true] {
    for either in [tab, other] {
      if reloads { either.reload() }
      expect either.has_text(css(".sheet h2"), "Site 4") and work_shown(either) == work
      expect either.count(css(".notebook tbody tr")) == 3 and not either.is_visible(lost)
    }
  }
}

test "a tab whose band gives way to another tab's hint says so, until she goes on there" {
  (tab, other) = (open_tab("/"), open_tab("/"))
  tab.set_storage_full(true)
  tab.click("Wider")
  tab.set_storage_full(false)
  other.click("Take a hint")
  expect coach_says(tab)[0] == "Hint: Look past the average"
  expect placements(tab) == no_bands
  expect tab.is_visible(lost) and not other.is_visible(lost)
  other.click("More help")
  expect tab.is_visible(lost)
  tab.click("Wider")
  expect not tab.is_visible(lost)
}

test "a refused hint is no work to lose, and a band is, even if her own step finds the newer save" {
  tab = open_tab("/")
  var elsewhere = saved_drill(tab)
  elsewhere.take_hint()
  tab.set_storage_full(true)
  label = each("Take a hint", "Wider")
  tab.click(label)
  is_heard = each(false, true)
  tab.store(:local, "waterline", json.encode(elsewhere), is_heard: is_heard)
  if not is_heard { tab.click("Reset site") }
  expect tab.is_visible(lost) == (label == "Wider")
}

test "trying again for room disturbs nothing, and waits until she can see the tab" {
  tab = open_with_storage_full()
  for label in ["Take a hint", "Dismiss"] { tab.click(label) }
  take_step(tab, :look)
  tab.press_in(css(".chart"), "end")
  shown = tab.screen()
  wait(5s)
  expect tab.screen() == shown

  tab.hide()
  tab.set_storage_full(false)
  wait(5s)
  expect tab.stored(:local, "waterline") is none
  tab.show()
  wait(2s)
  expect saved_drill(tab).strongest_hint == :nudge and tab.screen() == shown
}

test "once there's room, a drill that was never saved is saved, and every tab shows it" {
  set_time_limit(120s)
  tab = open_with_storage_full()
  take_step(tab, each(Step.plant_one, :take_hint, :run))
  work = work_shown(tab)

  // There may have been room for another tab's empty drill, but not yet for this one.
  if each(false, true) {
    tab.store(:local, "waterline", json.encode(Drill(1)), is_heard: each(false, true))
  }

  other = open_tab("/")
  wait(3s)
  expect work_shown(tab) == work
  tab.set_storage_full(false)
  wait(3s)
  for either in [tab, other] {
    expect work_shown(either) == work and not either.is_visible(lost)
  }

  tab.reload()
  expect work_shown(tab) == work
}

test "starting over while the storage is full takes hold in every tab once there's room" {
  set_time_limit(120s)
  tab = open_tab("/")
  plant(tab, saved_drill(tab).site.answer)
  run_to_end(tab)
  tab.click("Next site")
  other = open_tab("/")
  old_work = work_shown(other)
  expect other.texts(css(".credits"))[0] == "1 of 2" and other.count(css(".notebook tbody tr")) == 1

  tab.set_storage_full(true)
  for step in [Step.start_over, :take_hint] { take_step(tab, step) }
  expect tab.has_text(css(".sheet h2"), "Site 1")
  expect tab.is_visible(paused) and not shows_hint_or_run(tab)
  expect other.has_text(css(".sheet h2"), "Site 2") and work_shown(other) == old_work
  new_work = work_shown(tab)

  tab.set_storage_full(false)
  wait(3s)
  for reloads in [false, true] {
    for either in [tab, other] {
      if reloads { either.reload() }
      expect either.has_text(css(".sheet h2"), "Site 1") and work_shown(either) == new_work
      expect either.texts(css(".credits")) == ["0 of 2"; 6]
      expect either.count(css(".notebook tbody tr")) == 0
      expect not either.is_visible(paused) and not either.is_visible(lost)
    }
  }
}

// The rest of this file is one test. It plays random sessions in two tabs, and holds each to three
// rules, going only by what the pages show.
test "work is lost only to work or with its own save, and then its tab says so" {
  set_time_limit(120s)
  turns = play_random_session(each(1..=16))
  expect_notice_just_when_work_is_lost(turns)
  expect_never_saved_work_to_outlast_a_blank_drill(turns)
  expect_no_credit_where_help_was_seen(turns)
}

// What a tab shows of a drill. It's blank at site 1 with no band, hint or run.
data Sight { site: List<Text>, work: List<Text>, is_blank: Bool }

// Both tabs and the save, between two turns. A site is known by its river.
data Scene {
  shown: List<Sight>,
  says_lost: List<Bool>,
  saved: Sight?,
  rivers_with_help: List<List<Int>>,
  river_worth_a_credit: List<Int>?,
}

// One tab sits idle while something happens elsewhere.
data Turn { idle: Int, before: Scene, after: Scene }

// The storage is full at first, so that both tabs begin with a drill that was never saved.
fn play_random_session(seed: Int) -> List<Turn> {
  mirror = open_tab("/", browser: "mirror")
  tabs = [open_with_storage_full(), open_tab("/")]
  var rng = random.new(seed), turns = List<Turn>()
  for number in 0..10 {
    idle = rng.below(2)
    (before, other) = (scene(tabs, mirror), tabs[1 - idle])
    tabs[idle].set_storage_full(number < 2 or rng.chance(0.5))
    match rng.below(6) {
      0 => other.reload()
      1 => tabs[idle].store(:local, "waterline", none)
      else => take_step(other, Step.all[rng.below(Step.all.size)])
    }

    turns.push(Turn { idle, before, after: scene(tabs, mirror) })
  }

  turns
}

// The save is read by showing it in `mirror`, which is in a browser of its own.
fn scene(tabs: [BrowserTab], mirror: BrowserTab) -> Scene {
  save = tabs[0].stored(:local, "waterline")
  if save is not none { mirror.store(:local, "waterline", save) }
  is_worth_a_credit = save is not none and could_raise_a_skill(saved_drill(tabs[0]))
  Scene {
    shown: tabs.map(sight),
    says_lost: tabs.map(tab => tab.is_visible(lost)),
    saved: if save is none { none } else { sight(mirror) },
    rivers_with_help: tabs.filter(shows_hint_or_run).map(river_shown),
    river_worth_a_credit: if is_worth_a_credit { river_shown(mirror) } else { none },
  }
}

fn sight(tab: BrowserTab) -> Sight {
  is_blank = tab.texts(css(".sheet h2 .eyebrow")) == ["Site 1"]
    and placements(tab) == no_bands
    and tab.is_visible("This site is fresh, so it counts if you take no hint.")
  Sight { site: site_shown(tab), work: work_shown(tab), is_blank }
}

// The notice also stays, since the idle tab takes no step.
fn expect_notice_just_when_work_is_lost(turns: [Turn]) {
  for turn in turns {
    (shown, saved) = (turn.before.shown[turn.idle], turn.before.saved)
    is_nothing_to_save = shown.is_blank and (saved?.is_blank else true)
    had_unsaved_work = shown != saved and not is_nothing_to_save
    has_lost_it = had_unsaved_work and turn.after.shown[turn.idle] != shown
    expect turn.after.says_lost[turn.idle] == (has_lost_it or turn.before.says_lost[turn.idle])
  }
}

fn expect_never_saved_work_to_outlast_a_blank_drill(turns: [Turn]) {
  var is_never_saved = [true, true]
  for turn in turns {
    if is_never_saved[turn.idle] and not turn.before.shown[turn.idle].is_blank {
      expect not turn.after.shown[turn.idle].is_blank
    }

    for tab, shown in turn.after.shown {
      is_new_drill = shown.is_blank and shown.site != turn.after.saved?.site
      if is_new_drill { is_never_saved[tab] = true }
      if shown == turn.after.saved { is_never_saved[tab] = false }
    }
  }
}

fn expect_no_credit_where_help_was_seen(turns: [Turn]) {
  var spoiled = Set<List<Int>>()
  for turn in turns {
    for river in turn.after.rivers_with_help { spoiled.add(river) }
    if turn.after.river_worth_a_credit is some(river) { expect not spoiled.has(river) }
  }
}
