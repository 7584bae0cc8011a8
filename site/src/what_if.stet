// The switches for the changes, and the notice that the page isn't showing what happened.
import ./changes { Change, Changes, as_it_happened }
import ./choice
import ./playhead

pub view Switches() {
  <div class="switches" role="group" aria-label="What if the shop had been run differently?">
    <h2>"What if"</h2>
    for change in Change.all {
      <label>
        <input
          type="checkbox"
          role="switch"
          checked={playhead.changes.is_on(change)}
          on.change={turn(change, checked)}
        />
        {change.label}
      </label>
    }
    <button class="small" on.click={switch_to(as_it_happened)}>"As it happened"</button>
  </div>
}

pub view Notice(changes: Changes) {
  labels = Change.all.filter(change => changes.is_on(change)).map(change => "{change.label}")

  <div class="notice" role="status">
    if not labels.is_empty() {
      <p><strong>"This isn’t what happened. "</strong> <span>{labels.join(" · ")}</span></p>
    }
  </div>
}

fn turn(change: Change, is_on: Bool) {
  var wanted = copy playhead.changes
  wanted.is_on(change) = is_on
  switch_to(wanted)
}

fn switch_to(wanted: Changes) {
  if wanted == playhead.changes { return }
  playhead.set_changes(wanted)
  choice.drop_bookmarks()
}
