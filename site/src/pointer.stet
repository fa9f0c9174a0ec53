// Turns the pointer's events on the canvas into gestures on the bench.
import browser
import shading { vec2 }
import ./session
import ./tools/tool { Aim }

// The id of the pointer that pressed last. Until its gesture ends, other fingers are ignored.
var holder = 0

fn is_stray(event: PointerEvent) -> Bool { not session.hand.is_idle() and event.id != @holder }

pub fn press(event: PointerEvent) {
  if event.button != 0 or is_stray(event) { return }
  @holder = event.id
  session.press(aim_of(event))
}

pub fn move(event: PointerEvent) {
  if not is_stray(event) { session.move(aim_of(event)) }
}

pub fn release(event: PointerEvent) {
  if not is_stray(event) { session.release() }
}

pub fn leave(event: PointerEvent) {
  if not is_stray(event) { session.leave() }
}

// A finger is less exact than a mouse, so it reaches farther.
fn aim_of(event: PointerEvent) -> Aim {
  (width, height) = (F32(max(event.width, 1.0)), F32(max(event.height, 1.0)))
  view = session.world.view(session.hand, width, height)
  uv = vec2(F32(event.x) / width, F32(event.y) / height).map(shading.saturate)
  Aim { at: view.place_of(uv), reach: max(view.pixel * (if event.touch { 20 } else { 12 }), 2) }
}
