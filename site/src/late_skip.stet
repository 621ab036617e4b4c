// When a run ends by itself, she may still be reaching for "Skip to the end". The debrief's buttons
// take its place, so for half a second they take no click or tap.

// A press is judged by when it began too, since a tap only clicks as the finger lifts.
var began_too_soon = false

pub action wait_it_out() {
  restart if running

  await sleep(500ms)
}

pub fn note_press() { @began_too_soon = wait_it_out.running }

// A key can't hit a button by mistake, and its click has no count.
pub fn is_meant(click: PointerEvent) -> Bool {
  click.click_count == 0 or not (@began_too_soon or wait_it_out.running)
}
