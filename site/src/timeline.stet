// A lane for each job, press and binder, filled in as far as the playhead.
import ./calendar { Time }
import ./choice
import ./craft { Binder }
import ./hours { Activity }
import ./job { Job }
import ./lanes { Bar }
import ./playhead
import ./replay { Snapshot }
import ./ruler
import ./scale
import ./wording

pub view Timeline(snapshot: Snapshot) {
  now = snapshot.shop.now

  <div class="timeline">
    <div class="paper"><ruler.Days/></div>
    <h3>"Jobs"</h3>
    <div class="jobs">
      for subject in snapshot.shop.jobs key subject.ticket.number {
        <JobLane subject={subject} now={now}/>
      }
    </div>
    <h3>"Presses"</h3>
    for press in snapshot.shop.presses() {
      <Lane class="lane-{press.name}" bars={lanes.of_press(snapshot.usage.of_press(press))}>
        {press.title}
      </Lane>
    }
    <h3>"Binders"</h3>
    for binder in Binder.all {
      <Lane
        class="lane-{binder.name} of-binder"
        bars={lanes.of_binder(binder.label, snapshot.usage.of_binder(binder))}
      >
        {binder.label}
      </Lane>
    }
    <div class="paper"><span class="now" style.left="{scale.percent(now)}%"></span></div>
  </div>
  <Key/>
}

view JobLane(subject: Job, now: Time) {
  ticket = subject.ticket

  <Lane class="lane-{ticket.number}" bars={lanes.of_job(subject.history)} due={ticket.due}>
    <button
      class="plain"
      aria-current={choice.chosen?.number == ticket.number}
      on.click={choice.choose(ticket.number)}
    >
      <cite>{ticket.title}</cite>
    </button>
    if subject.lateness(now) > 0 { <small class="late">"late"</small> }
  </Lane>
}

view Lane(bars: List<Bar>, children: view(), due: Time? = none, ...div) {
  <div class="lane" ...>
    <div class="name">children()</div>
    <div class="bars" role="presentation" on.click={go_to_pointer(event)}>
      for bar in bars {
        <ruler.Stretch
          class="bar is-{bar.fill.name}"
          from={bar.from}
          until={bar.until}
          data-tip={bar.tip}
        />
      }
      if due is some(time) and time <= calendar.end {
        <span
          class="due"
          style.left="{scale.percent(time)}%"
          data-tip="Due {calendar.time_text(time)}"
        ></span>
      }
    </div>
  </div>
}

fn go_to_pointer(click: PointerEvent) {
  // A click's position is rounded down to a pixel, which is nearly a quarter of an hour here.
  share = (click.x + 0.5) / click.width
  playhead.go_to(scale.time_at((share * F64(scale.width)).to_int_clamped(0, scale.width)))
}

view Key() {
  <p class="key">
    for activity in Activity.all {
      <span class="keyed is-{activity.name}">{wording.heading(activity)}</span>
    }
    <span><span class="due"></span>"Due"</span>
  </p>
  <p class="key muted">
    "In a press’s lane, red is a dry book left in it. Nights and the weekend are drawn at a sixth of their width. Click a lane to go to that moment."
  </p>
}
