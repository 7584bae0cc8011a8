// Turns the tracks of jobs, presses and binders into the bars that the timeline draws.
import ./calendar { Time, hours_text, time_text }
import ./hours { Activity }
import ./track { Span, Track }
import ./usage { Phase, Pressing, Shift }
import ./wording

pub data Bar { key from: Time, until: Time, fill: Activity, tip: Text }

pub fn of_job(history: Track<Activity>) -> List<Bar> {
  history.spans.map(span => bar(span, span.state, wording.heading(span.state)))
}

pub fn of_press(pressings: Track<Pressing?>) -> List<Bar> {
  pressings.spans.filter_map(span => {
    pressing = try span.state
    (fill, words) = look_of(pressing.phase)
    bar(span, fill, "{pressing.title} {words}")
  })
}

// A press's lane shares the key with the jobs' lanes, so each phase takes a heading's fill.
table look_of(phase: Phase) -> (Activity, Str) {
  :going_in     => (:handwork, "going in")
  :left_half_in => (:shut, "half in, and left until opening")
  :usual_drying => (:usual_drying, "drying")
  :added_drying => (:damp, "still drying, in the time added by the damp")
  :dry          => (:dry_book, "dry, but not taken out")
}

pub fn of_binder(name: Str, shifts: Track<Shift>) -> List<Bar> {
  shifts.spans.filter_map(span => {
    :busy(work, title) = span.state else return none
    bar(span, :handwork, "{name} {wording.doing(work)} {title}")
  })
}

fn bar<T>(span: Span<T>, fill: Activity, what: Str) -> Bar {
  tip = "{what} · {hours_text(span.length())} from {time_text(span.from)}"
  Bar { from: span.from, until: span.until, fill, tip }
}
