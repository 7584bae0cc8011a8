// The job whose sheet is open. A choice keeps moments to go back to, and never any figures, so
// nothing from later can be carried to an earlier moment.
import ./calendar { Time }
import ./craft { JobNumber }
import ./playhead

// `last_stuck_at` is where choosing the job or "When it got stuck" last went. It's for the moments
// when the job isn't late, since its sheet then gives no answer.
pub data Jump { chosen_at: Time, last_stuck_at: Time }

// `way_back` is where "Back to the late jobs" goes. The first jump sets it, and it lasts as long as
// the sheet is open, whichever job is on it.
pub data Choice { number: JobNumber, jump: Jump? = none, way_back: Time? }

pub var chosen: Choice? = none

// Choosing a late job also jumps to the moment when it got stuck.
pub fn choose(number: JobNumber) {
  way_back = @chosen?.way_back
  if jump_for(number) is some(jump) {
    @chosen = Choice { number, jump, way_back: way_back else jump.chosen_at }
  } else if @chosen?.number != number {
    @chosen = Choice { number, way_back }
  }

  if @chosen?.jump is some(found) { playhead.go_to(found.last_stuck_at) }
  Window.focus("job-sheet")
}

fn jump_for(number: JobNumber) -> Jump? {
  subject = try playhead.snapshot.shop.find(number)
  worst = try playhead.snapshot.worst_hold_up(subject)
  Jump { chosen_at: playhead.now, last_stuck_at: worst.from }
}

pub fn go_to_stuck(time: Time) {
  if edit @chosen is some(open) and edit open.jump is some(jump) { jump.last_stuck_at = time }
  playhead.go_to(time)
}

// A jump belongs to the fortnight that it was made in.
pub fn drop_bookmarks() {
  if edit @chosen is some(open) { open.jump = none }
}

pub fn close() { @chosen = none }

pub fn go_back() {
  if @chosen?.way_back is some(time) { playhead.go_to(time) }
  close()
}
