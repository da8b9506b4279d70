// The side view scrolls with the wheel, and after a newcomer that's held at its edge.
import ../dragging
import ../viewpoint
import ./camera { side_height }
import ./side_dragging { follow_pointer }

pub fn turn_wheel(event: PointerEvent) {
  // With Ctrl, the wheel zooms the browser.
  if event.ctrl { return }
  before = viewpoint.camera
  viewpoint.look_at(before.centre - event.dy / before.scale())

  // At either end of the tower, the wheel scrolls the page.
  if viewpoint.camera.centre != before.centre { event.prevent_default() }
  if dragging.is_on { follow_pointer() }
}

// The view follows a newcomer that's held this close to its top or bottom.
const edge = 36.0

// This is 1 while a newcomer is held at the top edge, and -1 while it's at the bottom.
live climb: F64 = match side_dragging.carried_at {
  some(spot) if spot.y < edge => 1.0
  some(spot) if spot.y > side_height - edge => -1.0
  else => 0.0
}

task follow_past_the_edge {
  run while @climb != 0.0

  loop {
    await sleep(30ms)
    viewpoint.look_at(viewpoint.camera.centre + @climb * viewpoint.camera.span / 100.0)
    follow_pointer()
  }
}
