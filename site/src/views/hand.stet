// How a drawing keeps track of a drag, from the press to the release. Both drawings have a `Hand`,
// and each says for itself which presses begin a gesture, and what that holds.
import ../rules/plan { Id }
import ./pointer { Spot }
import ./stroke { Stroke }

pub type Target = antenna(Id) | waiting_newcomer

// `hold` is what the drawing noted at the press.
pub data Gesture<Hold> { pointer: Int, hold: Hold, stroke: Stroke, has_moved: Bool = false }

pub type Hand<Hold> { target: Target?, pub readonly gesture: Gesture<Hold>? }

pub fn Hand.new() -> Hand<Hold> { Hand { target: none, gesture: none } }

// A press reaches the thing that's under it first, which calls this. Then it bubbles to the
// drawing, which takes the target.
pub fn Hand.touch(edit self, target: Target) { @target = target }
pub fn Hand.take_target(edit self) -> Target? { @target.take() }

pub fn Hand.press(edit self, pointer: Int, spot: Spot, take hold: Hold) {
  @gesture = Gesture { pointer, hold, stroke: Stroke(spot) }
}

pub fn Hand.follows(self, pointer: Int) -> Bool { @gesture?.pointer == pointer }

// Returns whether the gesture moved. It doesn't for another pointer, or while it may be a click.
pub fn Hand.slide(edit self, pointer: Int, spot: Spot) -> Bool {
  if edit @gesture is some(held)
      and held.pointer == pointer
      and (held.has_moved or not spot.is_near(held.stroke.start)) {
    held.stroke = held.stroke.to(spot)
    held.has_moved = true
    return true
  }

  false
}

// Returns whether it was this pointer's gesture.
pub fn Hand.let_go(edit self, pointer: Int) -> Bool {
  if not @follows(pointer) { return false }
  @gesture = none
  true
}
