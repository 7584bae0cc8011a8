// The pieces that are laid out along the fortnight. Each fills, or is placed within, its parent.
import ./calendar { Time }
import ./scale

pub view Stretch(from: Time, until: Time, children: view() = view() {}, ...span) {
  <span
    class="stretch"
    style.left="{scale.percent(from)}%"
    style.width="{scale.percent(until) - scale.percent(from)}%"
    ...
  >
    children()
  </span>
}

// The working days, as blank paper against the darker hours when the shop is shut.
pub view Days() {
  <div class="days" aria-hidden="true">
    for opening in calendar.openings {
      <Stretch class="day" from={opening} until={opening + calendar.working_day}>
        <span class="weekday">"{calendar.short_weekday(opening)} "</span>
        "{calendar.date(opening)}"
      </Stretch>
    }
  </div>
}
