// The job whose sheet is open. A choice keeps moments to go back to, and never any figures, so
// nothing from later can be carried to an earlier moment.
import ./calendar { Time }
import ./craft { JobNumber }
import ./playhead

pub data Jump { chosen_at: Time, stuck_at: Time }

pub data Choice { number: JobNumber, jump: Jump? }

pub var chosen: Choice? = none

// Choosing a late job also jumps to the moment when it got stuck.
pub fn choose(number: JobNumber) {
  // Choosing it a second time mustn't lose the way back.
  earlier_jump = if @chosen?.number == number { @chosen?.jump } else { none }
  jump = jump_for(number) else earlier_jump
  @chosen = Choice { number, jump }
  if jump is some(found) { playhead.go_to(found.stuck_at) }
  Window.focus("job-sheet")
}

fn jump_for(number: JobNumber) -> Jump? {
  subject = try playhead.snapshot.shop.find(number)
  worst = try playhead.snapshot.worst_hold_up(subject)
  Jump { chosen_at: playhead.now, stuck_at: worst.from }
}

pub fn close() { @chosen = none }

pub fn go_back() {
  if @chosen?.jump is some(jump) { playhead.go_to(jump.chosen_at) }
  close()
}
