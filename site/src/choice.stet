// The job whose sheet is open. A choice keeps moments to go back to, and never any figures, so
// nothing from later can be carried to an earlier moment.
import ./calendar { Time }
import ./craft { JobNumber }
import ./playhead

pub data Jump { chosen_at: Time, stuck_at: Time }

// `way_back` is where "Back to the late jobs" goes. It outlasts the jump's bookmarks.
pub data Choice { number: JobNumber, jump: Jump? = none, way_back: Time? = none }

pub var chosen: Choice? = none

// Choosing a late job also jumps to the moment when it got stuck.
pub fn choose(number: JobNumber) {
  // Choosing it a second time mustn't lose the way back.
  if jump_for(number) is some(jump) {
    @chosen = Choice { number, jump, way_back: jump.chosen_at }
  } else if @chosen?.number != number {
    @chosen = Choice { number }
  }

  if @chosen?.jump is some(found) { playhead.go_to(found.stuck_at) }
  Window.focus("job-sheet")
}

fn jump_for(number: JobNumber) -> Jump? {
  subject = try playhead.snapshot.shop.find(number)
  worst = try playhead.snapshot.worst_hold_up(subject)
  Jump { chosen_at: playhead.now, stuck_at: worst.from }
}

// A jump belongs to the fortnight that it was made in.
pub fn drop_bookmarks() {
  if edit @chosen is some(open) { open.jump = none }
}

pub fn close() { @chosen = none }

pub fn go_back() {
  if @chosen?.way_back is some(time) { playhead.go_to(time) }
  close()
}
