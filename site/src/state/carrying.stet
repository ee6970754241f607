// Dragging a fish. Nothing changes until it's dropped, so a drag can be abandoned at any time.
import browser
import page
import extra/sortable/dragging

import ../picture/packing { Extent, Point }
import ../picture/pointing { fish_at, in_tank }
import ../rules/nesting { Fish, swallower }
import ./conversation
import ./game
import ./moving
import ./stage

// `at` is none while the pointer is outside the tank, where a drop does nothing.
pub data Load { fish: Fish, at: Point? }

pub var load: Load? = none

// Whether the latest press has been dragged off its fish. A shaky click hasn't.
var has_strayed = false

pub live drag = dragging.drag<Fish>(
  on.lift: carry(value),
  on.follow: if @load is some(held) { carry(held.fish) },
  on.drop: drop(),
  on.cancel: @load = none,
)

// The fish whose belly the load would go into.
pub live under: Fish? = if @load?.at is some(point) {
  fish_at(stage.nesting, stage.targets, point)
} else {
  none
}

pub live would_move =
  @load is some(held) and held.at is not none and moving.is_new_place(held.fish, @under)

pub fn press(fish: Fish, event: PointerEvent) {
  @has_strayed = false
  if fish != swallower and not game.round.is_over {
    @drag.begin(fish, event.handle, on_handle: true)
  }
}

// The browser also sends a click when a drag ends where it began, and that shouldn't pick the fish.
pub fn click(fish: Fish) {
  if not @has_strayed { conversation.pick(fish) }
  @has_strayed = false
}

pub fn abandon() {
  @drag.stop()
  @load = none
}

// A touch with two fingers is never a drag, wherever they land. Each finger's touchstart comes
// after its press, so this also ends a drag that the newest has begun. The browser sends no click
// for it.
pub fn watch_for_second_finger() {
  window.on_touchstart(touch => if touch.touches.size > 1 { abandon() }, capture: true)
}

fn carry(fish: Fish) {
  @load = Load { fish, at: pointer_in_tank() }
  if @under != fish { @has_strayed = true }
}

fn pointer_in_tank() -> Point? {
  box = try page.rect("#tank")
  pixel = Point { x: @drag.pointer.x - box.x, y: @drag.pointer.y - box.y }
  if not (0.0 <= pixel.x <= box.width and 0.0 <= pixel.y <= box.height) { return none }
  in_tank(stage.tank, Extent { width: box.width, height: box.height }, pixel)
}

fn drop() {
  if @load is some(held) and held.at is not none { moving.move(held.fish, @under) }
  @load = none
}
