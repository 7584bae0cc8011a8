// Everything that has happened so far, with the latest first.
import ./calendar
import ./notes { Note }
import ./playhead

pub view DayBook(written: List<Note>) {
  latest_first = written.reversed()

  <div class="day-book" tabindex="-1">
    for date in Set.of(latest_first.map(note => calendar.date(note.at))) {
      <Day date={date} written={latest_first.filter(note => calendar.date(note.at) == date)}/>
    }
  </div>
}

view Day(date: Int, written: List<Note>) {
  <section>
    <h3>{calendar.date_text(calendar.november(date, 0))}</h3>
    <div>
      for i, note in written key written.size - i {
        <button class="plain note" on.click={playhead.go_to(note.at)}>
          <span class="muted">"{calendar.clock_text(note.at)} "</span>
          <span>{note.text}</span>
        </button>
      }
    </div>
  </section>
}
