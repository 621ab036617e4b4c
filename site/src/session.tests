// Reloads, a second tab and a save that's lost. See also full_storage.tests and old_saves.tests.
import test_tabs { css, open_tab }
import ./driver { Step, finish_site, site_shown, take_step, work_shown }

with test_tabs

test "the first site is still there after a reload, though she hasn't touched it" {
  tab = open_tab("/")
  first = site_shown(tab)
  tab.reload()
  expect site_shown(tab) == first
}

test "opening the page leaves a save that it can't read as it was" {
  tab = open_tab("/")
  tab.store(:local, "waterline", "damaged")
  tab.reload()
  expect tab.stored(:local, "waterline") == "damaged"
}

test "after any two steps, a second tab and a reload show the same work" {
  set_time_limit(120s)
  tab = open_tab("/")
  for step in [each(Step.all), each(Step.all)] { take_step(tab, step) }
  work = work_shown(tab)
  expect work_shown(open_tab("/")) == work
  tab.reload()
  expect work_shown(tab) == work
}

type Mishap = rolled_back | damaged | cleared

test "however a save is lost, each site that's set afterward is new to her" {
  set_time_limit(120s)
  tab = open_tab("/")
  first_save = tab.stored(:local, "waterline")
  seen = [finish_site(tab), finish_site(tab)]

  mishap = each(Mishap.all)
  tab.store(:local, "waterline", match mishap {
    :rolled_back => first_save
    :damaged => "damaged"
    :cleared => none
  })

  reloads = each(false, true)
  if reloads { tab.reload() }

  // An open page ignores a save that it can't read, and an older save goes on from its own site.
  number = if mishap == :damaged and not reloads { 3 } else { 1 }
  expect tab.has_text(css(".sheet h2"), "Site {number}")
  if mishap == :rolled_back { _ = finish_site(tab) }
  for _ in 0..2 { expect not seen.has(finish_site(tab)) }
}

test "she's told if her saved progress can't be read, until she begins again" {
  tab = open_tab("/")
  expect tab.count(css(".alert")) == 0
  tab.store(:local, "waterline", "damaged")
  tab.reload()
  expect tab.is_visible(
    css(
      ".alert",
      text: "Your saved progress couldn’t be read, so this is a new drill. Working on it will replace what was saved.",
    )
  )
  tab.click("Wider")
  expect tab.count(css(".alert")) == 0
  expect tab.stored(:local, "waterline.unread") == "damaged"
}
