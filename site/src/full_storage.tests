// What session.stet does when the browser can't save.
import json
import random
import test_tabs { BrowserTab, css, open_blank_tab, open_tab, wait }
import ./driver {
  Step, coach_says, finish_site, no_bands, placements, plant, run_to_end, saved_drill, site_shown,
  take_step, work_shown,
}
import ./rules/drill { Drill }

with test_tabs

test "a site that she saw while nothing could be saved isn't set again after a reload" {
  set_time_limit(120s)
  tab = open_tab("/")
  take_step(tab, :run)
  tab.set_storage_full(true)
  tab.click("Next site")
  expect tab.has_text(css(".sheet h2"), "Site 2")
  second = site_shown(tab)
  tab.reload()
  tab.set_storage_full(false)
  _ = finish_site(tab)
  expect tab.has_text(css(".sheet h2"), "Site 2")
  expect site_shown(tab) != second
}

test "a site isn't called fresh after she has seen a hint or a run there that couldn't be saved" {
  tab = open_tab("/")
  tab.set_storage_full(true)
  take_step(tab, each(Step.take_hint, :run))
  has_seen = tab.count(css(".spotlight, .fate")) > 0
  tab.reload()
  expect tab.is_visible("This site is fresh, so it counts if you take no hint.") == not has_seen
}

fn shows_hint_or_run(tab: BrowserTab) -> Bool { tab.count(css(".spotlight, .transport")) > 0 }

fn river_shown(tab: BrowserTab) -> List<Int> {
  tab.texts(css(".figures p"))[0].replace(".", "").words().list().filter_map(word => word.to_int())
}

fn could_raise_a_skill(take drill: Drill) -> Bool {
  before = drill.progress.skill(drill.focus).credits
  drill.replant()
  for slot, band in copy drill.site.answer { drill.place(slot, band) }
  drill.run_season()
  drill.progress.skill(drill.focus).credits > before
}

// This draws its own steps, since a test with parameters can give both tabs the same dice.
test "whichever saves fail, the saved site can raise a skill just if she has seen no help there" {
  set_time_limit(120s)
  tabs = [open_tab("/"), open_tab("/")]
  var rng = random.new(each(1..=12)), spoiled = Set<List<Int>>()
  for _ in 0..10 {
    tab = tabs[rng.below(2)]
    tab.set_storage_full(rng.chance(0.5))
    take_step(tab, Step.all[rng.below(Step.all.size)])
    for either in tabs {
      if shows_hint_or_run(either) { spoiled.add(river_shown(either)) }
    }

    if rng.chance(0.2) { tab.reload() }
    drill = saved_drill(tab)
    expect could_raise_a_skill(drill)
      == not spoiled.has(drill.site.bank.rivers[0].map(it => Int(it)))
  }
}

const paused =
  "This browser can’t save just now, so hints and runs are paused. Free some space and try again."

test "a hint or a run that can't be saved shows nothing, and costs her nothing" {
  set_time_limit(120s)
  tab = open_tab("/")
  answer = saved_drill(tab).site.answer
  tab.set_storage_full(true)
  always(
    () => not shows_hint_or_run(tab),
    () => {
      tab.click("Take a hint")
      expect tab.is_visible(paused)
      plant(tab, answer)
      tab.click("Run the season")
      wait(10s)
    },
  )

  expect tab.is_visible(paused) and coach_says(tab)[0] == "Where will each plant live?"
  expect tab.count(css(".fate, .notebook tbody tr")) == 0

  tab.set_storage_full(false)
  if each(false, true) {
    tab.reload()
    plant(tab, answer)
  }

  run_to_end(tab)
  expect tab.texts(css(".credits"))[0] == "1 of 2" and not tab.is_visible(paused)
  expect tab.texts(css(".notebook tbody td:last-child")) == ["Held, unaided"]
}

test "more help and a practice run are refused too, and work once there's room" {
  tab = open_tab("/")
  for step in [Step.take_hint, :run, :replant] { take_step(tab, step) }
  (label, shown) = each(("More help", css(".tally")), ("Run the season", css(".transport")))
  for is_full in [true, true, false] {
    tab.set_storage_full(is_full)
    tab.click(label)
    expect tab.is_visible(paused) == is_full and (tab.count(shown) == 0) == is_full
  }

  expect tab.count(css(".living")) == 0
}

test "the page says that hints and runs are paused until either tab saves" {
  (tab, other) = (open_tab("/"), open_tab("/"))
  tab.set_storage_full(true)
  for label in ["Take a hint", "Wider"] { tab.click(label) }
  expect tab.is_visible(paused)
  tab.set_storage_full(false)
  take_step(each(tab, other), each(Step.plant_one, :start_over))
  expect not tab.is_visible(paused)
}

test "a tab with unsaved bands takes up another tab's hint, and can then run the season" {
  tab = open_tab("/")
  tab.set_storage_full(true)
  tab.click("Wider")
  var elsewhere = saved_drill(tab)
  elsewhere.take_hint()
  tab.store(:local, "waterline", json.encode(elsewhere), is_heard: each(false, true))
  take_step(tab, each(Step.look, :take_hint))
  tab.set_storage_full(false)
  take_step(tab, :run)
  expect saved_drill(tab).hint == :nudge and saved_drill(tab).runs == 1
}

test "clearing the storage under a paused tab starts a new drill, which saves" {
  tab = open_tab("/")
  first = site_shown(tab)
  tab.set_storage_full(true)
  for label in ["Wider", "Take a hint"] { tab.click(label) }
  tab.store(:local, "waterline", none)
  tab.set_storage_full(false)
  expect site_shown(tab) != first and not tab.is_visible(paused)
  tab.click("Take a hint")
  expect saved_drill(tab).hint == :nudge
}

test "a save that this page can't read still counts as an earlier save" {
  tab = open_tab("/")
  tab.store(:local, "waterline", "damaged")
  tab.set_storage_full(true)
  if each(false, true) { tab.reload() }
  tab.click("Take a hint")
  expect tab.is_visible(paused) and not shows_hint_or_run(tab)
}

const lost = "Work that couldn’t be saved has been lost."

fn open_with_storage_full() -> BrowserTab {
  tab = open_blank_tab()
  tab.set_storage_full(true)
  tab.visit("/")
  tab
}

test "a drill that was never saved outlasts the opening of a second tab, which shows it too" {
  set_time_limit(120s)
  tab = open_with_storage_full()
  for _ in 0..3 { _ = finish_site(tab) }
  work = work_shown(tab)
  tab.set_storage_full(false)
  other = open_tab("/")
  for reloads in [false, true] {
    for either in [tab, other] {
      if reloads { either.reload() }
      expect either.has_text(css(".sheet h2"), "Site 4") and work_shown(either) == work
      expect either.count(css(".notebook tbody tr")) == 3 and not either.is_visible(lost)
    }
  }
}

test "a tab whose band gives way to another tab's hint says so, until she goes on there" {
  (tab, other) = (open_tab("/"), open_tab("/"))
  tab.set_storage_full(true)
  tab.click("Wider")
  tab.set_storage_full(false)
  other.click("Take a hint")
  expect coach_says(tab)[0] == "Hint: Look past the average"
  expect placements(tab) == no_bands
  expect tab.is_visible(lost) and not other.is_visible(lost)
  other.click("More help")
  expect tab.is_visible(lost)
  tab.click("Wider")
  expect not tab.is_visible(lost)
}

test "a refused hint is no work to lose, and a band is, even if her own step finds the newer save" {
  tab = open_tab("/")
  var elsewhere = saved_drill(tab)
  elsewhere.take_hint()
  tab.set_storage_full(true)
  label = each("Take a hint", "Wider")
  tab.click(label)
  is_heard = each(false, true)
  tab.store(:local, "waterline", json.encode(elsewhere), is_heard: is_heard)
  if not is_heard { tab.click("Reset site") }
  expect tab.is_visible(lost) == (label == "Wider")
}

test "trying again for room disturbs nothing, and waits until she can see the tab" {
  tab = open_with_storage_full()
  for label in ["Take a hint", "Dismiss"] { tab.click(label) }
  take_step(tab, :look)
  tab.press_in(css(".chart"), "end")
  shown = tab.screen()
  wait(5s)
  expect tab.screen() == shown

  tab.hide()
  tab.set_storage_full(false)
  wait(5s)
  expect tab.stored(:local, "waterline") is none
  tab.show()
  wait(2s)
  expect saved_drill(tab).hint == :nudge and tab.screen() == shown
}

// What a tab shows of a drill.
data Sight { site: List<Text>, work: List<Text>, is_blank: Bool }

fn sight(tab: BrowserTab) -> Sight {
  is_blank = tab.texts(css(".sheet h2 .eyebrow")) == ["Site 1"]
    and placements(tab) == no_bands
    and tab.is_visible("This site is fresh, so it counts if you take no hint.")
  Sight { site: site_shown(tab), work: work_shown(tab), is_blank }
}

// What's saved, as it shows in `mirror`, which is in a browser of its own.
fn sight_of_save(tab: BrowserTab, mirror: BrowserTab) -> Sight? {
  mirror.store(:local, "waterline", try tab.stored(:local, "waterline"))
  sight(mirror)
}

// Whether the other tab steps, opens afresh or clears the storage, this one is held to account.
test "work is lost only to work or with its own save, and then its tab says so" {
  set_time_limit(120s)
  mirror = open_tab("/", browser: "mirror")
  tabs = [open_with_storage_full(), open_tab("/")]
  var rng = random.new(each(1..=16)), never_saved = [true, true], spoiled = Set<List<Int>>()
  for turn in 0..10 {
    watcher = rng.below(2)
    (tab, other) = (tabs[watcher], tabs[1 - watcher])
    (before, said_lost) = (sight(tab), tab.is_visible(lost))
    saved_before = sight_of_save(tab, mirror)

    tab.set_storage_full(turn < 2 or rng.chance(0.5))
    match rng.below(6) {
      0 => other.reload()
      1 => tab.store(:local, "waterline", none)
      else => take_step(other, Step.all[rng.below(Step.all.size)])
    }

    (after, saved_after) = (sight(tab), sight_of_save(tab, mirror))
    was_unsaved =
      before != saved_before and not (before.is_blank and (saved_before?.is_blank else true))
    expect tab.is_visible(lost) == (said_lost or (was_unsaved and after != before))
    if never_saved[watcher] and not before.is_blank and after != before {
      expect not after.is_blank
    }

    for place, either in tabs {
      shown = sight(either)
      if shown.is_blank and shown.site != saved_after?.site { never_saved[place] = true }
      if shown == saved_after { never_saved[place] = false }
      if shows_hint_or_run(either) { spoiled.add(river_shown(either)) }
    }

    if saved_after is not none and could_raise_a_skill(saved_drill(tab)) {
      expect not spoiled.has(river_shown(mirror))
    }
  }
}

test "once there's room, a drill that was never saved is saved, and every tab shows it" {
  set_time_limit(120s)
  tab = open_with_storage_full()
  take_step(tab, each(Step.plant_one, :take_hint, :run))
  work = work_shown(tab)

  // There may have been room for another tab's empty drill, but not yet for this one.
  if each(false, true) {
    tab.store(:local, "waterline", json.encode(Drill(1)), is_heard: each(false, true))
  }

  other = open_tab("/")
  wait(3s)
  expect work_shown(tab) == work
  tab.set_storage_full(false)
  wait(3s)
  for either in [tab, other] {
    expect work_shown(either) == work and not either.is_visible(lost)
  }

  tab.reload()
  expect work_shown(tab) == work
}
