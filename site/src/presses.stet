// What's in each press, and how much drying remains.
import ./calendar { Time, hours_text, time_text }
import ./craft { Binder, Press }
import ./job { Job }
import ./press_drawing { PressDrawing }
import ./shop { Shop }
import ./waiting

pub view Presses(bindery: Shop) {
  <section>
    <h2>"In the presses"</h2>
    <div class="presses">
      for press in bindery.presses() { <PressCard press={press} bindery={bindery}/> }
    </div>
  </section>
}

view PressCard(press: Press, bindery: Shop) {
  use = bindery.use_of(press)
  queue = bindery.queue_for(press).map(each => each.ticket.title)

  <article class="press {press.name}" class.dry={use == :dry}>
    <PressDrawing press={press} use={use}/>
    <div>
      <h3>{press.title}</h3>
      if waiting.in_press(bindery.jobs, press) is some(book) {
        <p class="contents"><cite>{book.ticket.title}</cite></p>
        <Progress book={book} bindery={bindery}/>
      } else {
        <p class="contents muted">"Empty"</p>
      }
      if not queue.is_empty() { <p class="queue">"Holding up {queue.join(", ")}"</p> }
    </div>
  </article>
}

view Progress(book: Job, bindery: Shop) {
  if book.stage is :drying(paste, _) {
    left = paste.time_left(bindery.air)
    <Gauge percent={paste.percent_dry()}/>
    <p><strong>"{hours_text(left)} of drying left"</strong></p>
    <p class="muted">"Dry {time_text(bindery.now + left)} if the air stays {bindery.air.name}"</p>
  } else if book.dry_since() is some(since) {
    <Gauge percent={100}/>
    <p>
      <strong>
        if since == bindery.now { "Just dry" } else { "Dry for {hours_text(bindery.now - since)}" }
      </strong>
    </p>
    <p class="muted">
      if book.binder() is some(binder) {
        {at_work(binder, "taking it out", bindery.now)}
      } else {
        "Nobody has taken it out"
      }
    </p>
  } else if book.binder() is some(binder) {
    <Gauge percent={0}/>
    <p><strong>{at_work(binder, book.step().task.noun, bindery.now)}</strong></p>
    <p class="muted">"Then {hours_text(book.step().drying)} to dry in fair air"</p>
  }
}

fn at_work(binder: Binder, doing: Str, now: Time) -> Text {
  if calendar.is_open(now) { "{binder.label} is {doing}" } else { "Left until opening" }
}

view Gauge(percent: Int) {
  <div class="gauge" role="meter" aria-label="Percent dry" aria-valuenow={percent}>
    <div style.width="{percent}%"></div>
  </div>
}
