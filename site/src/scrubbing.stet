// What a pointer on the scrubber does to the clock. The browser moves a slider as soon as a finger
// lands on it, before anyone can tell a tap or a drag from a scroll, so that move is held back.
import ./calendar { Time }
import ./playhead

// A finger that stays within this many pixels is tapping. By then the browser has begun any scroll.
const tap_radius = 15.0

data Finger { landed: PointerEvent, aimed_at: Time? = none, is_scrolling: Bool = false }

// A finger or a stylus that's on the scrubber, and hasn't taken hold of it.
var finger: Finger? = none

pub fn press(pointer: PointerEvent) {
  forget_finger()
  if pointer.touch or pointer.pen { @finger = Finger { landed: pointer } } else { take_hold() }
}

pub fn slide_to(time: Time) {
  if edit @finger is some(waiting) {
    waiting.aimed_at = time

    // Until a slider's change is over, its knot doesn't follow the clock.
    Window.report_change("moment")
  } else {
    playhead.go_to(time)
  }
}

pub fn move(pointer: PointerEvent) {
  start = undecided(pointer) else return
  sideways = (pointer.client_x - start.client_x).abs()
  up_or_down = (pointer.client_y - start.client_y).abs()
  if sideways.hypot(up_or_down) <= tap_radius { return }
  if sideways > up_or_down { take_hold() } else { leave_to_scroll() }
}

pub fn lift(pointer: PointerEvent) {
  if undecided(pointer) is not none { take_hold() }
  forget_finger()
}

// The finger isn't forgotten yet, since a slanting one goes on moving the slider as it scrolls.
pub fn leave_to_scroll() {
  if edit @finger is some(waiting) { waiting.is_scrolling = true }
}

pub fn forget_finger() { @finger = none }

// Where this pointer landed, if it has yet to take hold or to scroll.
fn undecided(pointer: PointerEvent) -> PointerEvent? {
  waiting = try @finger
  if waiting.landed.id == pointer.id and not waiting.is_scrolling { waiting.landed } else { none }
}

// Taking hold pauses the replay, even if it doesn't move the clock.
fn take_hold() {
  playhead.go_to(@finger?.aimed_at else playhead.now)
  forget_finger()
}
