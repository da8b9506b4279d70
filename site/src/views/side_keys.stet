// In the side view, the arrow keys move the selected newcomer.
import ../placing
import ../rules/step { levels_per_metre }

pub fn nudge(event: KeyEvent) {
  if placing.movable is none or event.ctrl or event.meta or event.alt { return }
  levels = if event.shift { levels_per_metre } else { 1 }
  match event.key {
    "ArrowUp" => placing.raise(levels)
    "ArrowDown" => placing.raise(-levels)
    // Seen from the ground, the next leg clockwise is to the left of the nearest one.
    "ArrowLeft" => placing.shift_leg(1)
    "ArrowRight" => placing.shift_leg(-1)
    else => return
  }

  event.prevent_default()
}
