// What's in each press, and how much drying remains.
import ./calendar { Time, hours_text, time_text }
import ./craft { Binder, Press }
import ./loads { State }
import ./press_drawing { PressDrawing }
import ./shop { Shop }

pub view Presses(bindery: Shop) {
  <section>
    <h2>"In the presses"</h2>
    <div class="presses">
      for press in bindery.presses() { <PressCard press={press} bindery={bindery}/> }
    </div>
  </section>
}

view PressCard(press: Press, bindery: Shop) {
  load = loads.in_press(bindery, press)
  queue = bindery.queue_for(press).map(each => each.ticket.title)

  <article class="press {press.name}" class.dry={load?.state is some(:dry(_, _))}>
    <PressDrawing press={press} load={load}/>
    <div>
      <h3>{press.title}</h3>
      if load is some(book) {
        <p class="contents"><cite>{book.title}</cite></p>
        <Progress state={book.state} bindery={bindery}/>
      } else {
        <p class="contents muted">"Empty"</p>
      }
      if not queue.is_empty() { <p class="queue">"Holding up {queue.join(", ")}"</p> }
    </div>
  </article>
}

view Progress(state: State, bindery: Shop) {
  now = bindery.now

  match state {
    :loading(binder, task, usual_drying) => {
      <Gauge percent={0}/>
      <p><strong>{at_work(binder, task.noun, now)}</strong></p>
      <p class="muted">"Then {hours_text(usual_drying)} to dry in fair air"</p>
    }
    :drying(paste) => {
      left = paste.time_left(bindery.air)
      <Gauge percent={paste.percent_dry()}/>
      <p><strong>"{hours_text(left)} of drying left"</strong></p>
      <p class="muted">"Dry {time_text(now + left)} if the air stays {bindery.air.name}"</p>
    }
    :dry(since, emptier) => {
      <Gauge percent={100}/>
      <p>
        <strong>
          if since == now { "Just dry" } else { "Dry for {hours_text(now - since)}" }
        </strong>
      </p>
      <p class="muted">
        if emptier is some(binder) {
          {at_work(binder, "taking it out", now)}
        } else {
          "Nobody has taken it out"
        }
      </p>
    }
  }
}

fn at_work(binder: Binder, doing: Str, now: Time) -> Text {
  if calendar.is_open(now) { "{binder.label} is {doing}" } else { "Left until opening" }
}

view Gauge(percent: Int) {
  <div class="gauge" role="meter" aria-label="Percent dry" aria-valuenow={percent}>
    <div style.width="{percent}%"></div>
  </div>
}
