// Stet's tooltip copies its text as the pointer arrives, but a bar's text follows the clock. So the
// tooltips start over, closed, whenever the open one no longer says what its element does.
import widgets/tooltips
import ./playhead

const open_tooltip = "[role=tooltip]"

pub view Tooltips() {
  var restarts = 0

  task restart_when_stale {
    restart on playhead.now, playhead.changes

    loop {
      await next_draw()
      if is_stale() { @restarts += 1 }

      // One that was still waiting to open when the clock moved has the old text too.
      await Window.wait_for_match(open_tooltip)
    }
  }

  <tooltips.Tooltips key={@restarts}/>
}

// The pointer may have moved onto the tooltip, so its element isn't always the one under it.
fn is_stale() -> Bool {
  current = Window.find("[data-tip][aria-describedby]", "data-tip").map(((tip, _)) => tip)
  Window.find(open_tooltip, "").any(((shown, _)) => not current.has(shown))
}
