// Everything that has happened so far, with the latest first.
import ./calendar
import ./notes { Note }
import ./playhead

pub view DayBook(written: List<Note>) {
  <div class="day-book" tabindex="-1">
    for opening in calendar.openings.reversed() {
      that_day = written.filter(note => calendar.date(note.at) == calendar.date(opening))
      if not that_day.is_empty() { <Day opening={opening} written={that_day.reversed()}/> }
    }
  </div>
}

view Day(opening: calendar.Time, written: List<Note>) {
  <section>
    <h3>{calendar.date_text(opening)}</h3>
    <div>
      for i, note in written key written.size - i {
        <button class="plain note" on.click={playhead.go_to(note.at)}>
          <span class="muted">"{calendar.clock_text(note.at)} "</span>
          <span>{note.text}</span>
        </button>
      }
    </div>
  </section>
}
