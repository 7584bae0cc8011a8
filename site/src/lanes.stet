// Turns the tracks of jobs, presses and binders into the bars that the timeline draws.
import ./calendar { Time, hours_text, time_text }
import ./hours { Activity }
import ./track { Span, Track }
import ./usage { Load, Shift }
import ./wording

pub data Bar { key from: Time, until: Time, fill: Activity, tip: Text }

pub fn of_job(history: Track<Activity>) -> List<Bar> {
  history.spans.map(span => bar(span, span.state, wording.heading(span.state)))
}

pub fn of_press(loads: Track<Load?>) -> List<Bar> {
  loads.spans.filter_map(span => {
    load = try span.state
    state = match load.activity {
      :usual_drying => "drying"
      :damp => "still drying, in the time added by the damp"
      :dry_book => "dry, but not taken out"
      :shut => "half in, and left until opening"
      else => "going in"
    }

    bar(span, load.activity, "{load.title} {state}")
  })
}

pub fn of_binder(name: Str, shifts: Track<Shift>) -> List<Bar> {
  shifts.spans.filter_map(span => {
    :busy(work, title) = span.state else return none
    bar(span, :handwork, "{name} {wording.doing(work)} {title}")
  })
}

fn bar<T>(span: Span<T>, fill: Activity, what: Str) -> Bar {
  tip = "{what} · {hours_text(span.length())} from {time_text(span.from)}"
  Bar { from: span.from, until: span.until, fill, tip }
}
