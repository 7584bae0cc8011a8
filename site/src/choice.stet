// The job whose sheet is open, and where its buttons go. A choice keeps moments to go back to, and
// never any figures, so nothing from later can be carried to an earlier moment.
import ./calendar { Time }
import ./craft { JobNumber }
import ./playhead

// The moments behind "When you chose it" and "When it got stuck". They belong to one job in one
// fortnight, and it gets them by being chosen while it's late.
pub data Bookmarks { chosen_at: Time, last_stuck_at: Time }

// `way_back` is where "Back to the late jobs" goes. The first late job to be chosen sets it, and it
// lasts as long as the sheet is open, whichever job is on it.
pub data Choice { number: JobNumber, bookmarks: Bookmarks? = none, way_back: Time? }

pub var chosen: Choice? = none

pub fn choose(number: JobNumber) {
  way_back = @chosen?.way_back
  if got_stuck_at(number) is some(time) {
    bookmarks = Bookmarks { chosen_at: playhead.now, last_stuck_at: time }
    @chosen = Choice { number, bookmarks, way_back: way_back else playhead.now }
    playhead.go_to(time)
  } else if @chosen?.number == number {
    // Choosing a late job goes back to before it was late. So a second click on it has to repeat
    // that jump, and not lose its bookmarks.
    go_to_stuck()
  } else {
    // Another job that isn't late has nowhere to jump to.
    @chosen = Choice { number, way_back }
  }

  Window.focus("job-sheet")
}

// The moment at which the job's sheet now says that it got stuck. It says so only of a late job.
fn got_stuck_at(number: JobNumber) -> Time? {
  subject = try playhead.snapshot.shop.find(number)
  playhead.snapshot.worst_hold_up(subject)?.from
}

// Where "When it got stuck" goes: to the sheet's answer, or while there's none, where it last went.
pub live stuck_at: Time? = if @chosen is some(open) and open.bookmarks is some(bookmarks) {
  got_stuck_at(open.number) else bookmarks.last_stuck_at
} else {
  none
}

pub fn go_to_stuck() {
  time = @stuck_at else return
  if edit @chosen is some(open) and edit open.bookmarks is some(bookmarks) {
    bookmarks.last_stuck_at = time
  }

  playhead.go_to(time)
}

pub fn drop_bookmarks() {
  if edit @chosen is some(open) { open.bookmarks = none }
}

pub fn close() { @chosen = none }

pub fn go_back() {
  if @chosen?.way_back is some(time) { playhead.go_to(time) }
  close()
}
