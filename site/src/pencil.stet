// Which plant is being placed, and the band that's being drawn for it.
import ./rules/bank { Band, Spot, spot_count }
import ./rules/drill { Draft }
import ./rules/gesture { Drag, Nudge, centered, nudged, start_drag }
import ./rules/site { Slot }
import ./session

data Stroke { pointer: Int, drag: Drag }

pub var slot: Slot = 0
var stroke: Stroke? = none

pub live order = session.current.site.orders[@slot]

// The bands to show. One that's being drawn isn't saved until the pointer lets go, so if the season
// is run before that, it wasn't marked and mustn't show.
pub live bands = if session.current.is_marked {
  session.current.bands
} else {
  with_stroke(session.current.bands, @slot, @stroke.map(it => it.drag.band(@order.width)))
}

pub live band = @bands[@slot]

fn with_stroke(take draft: Draft, at: Slot, drawn: Band?) -> Draft {
  if drawn is not none { draft[at] = drawn }
  draft
}

pub fn choose(chosen: Slot) {
  @stroke = none
  @slot = chosen
}

// A second finger is ignored while the first is drawing.
pub fn press(pointer: Int, spot: Spot, lane: Slot?) {
  if @stroke is some(other) and other.pointer != pointer { return }
  choose(lane else @slot)
  if not session.current.is_marked { @stroke = Stroke { pointer, drag: start_drag(@band, spot) } }
}

pub fn move_to(pointer: Int, spot: Spot) {
  if edit @stroke is some(held) and held.pointer == pointer { held.drag.to = spot }
}

pub fn release(pointer: Int) {
  if @stroke?.pointer != pointer { return }
  if @band is some(drawn) { session.place(@slot, drawn) }
  @stroke = none
}

pub fn cancel() { @stroke = none }

// A plant that has no band yet gets one in the middle of the bank.
pub fn nudge(way: Nudge) {
  cancel()
  least = @order.width
  session.place(@slot, @band.map(it => nudged(it, way, least)) else centered(spot_count / 2, least))
}
