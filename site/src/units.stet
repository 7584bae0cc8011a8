// Whether the accounts are in hours or in shares. It's only a way of reading them, so the playhead
// knows nothing of it.
import ./readings { Unit }

pub var chosen = Unit.hours

pub view SharesSwitch() {
  <label>
    <input
      type="checkbox"
      role="switch"
      checked={@chosen == :shares}
      on.change={@chosen = if checked { :shares } else { :hours }}
    />
    "Shares of the stay"
  </label>
}
