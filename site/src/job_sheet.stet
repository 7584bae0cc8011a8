// One job as it stands at this moment: what's in its way, its hours, and its hold-ups so far.
import icons { Icon }
import ./accounts
import ./calendar { Time, hours_text, time_text }
import ./choice { Bookmarks, Choice }
import ./comparison { Figures, VerdictMark }
import ./differences { Pair }
import ./hold_ups { HoldUp }
import ./job { Job }
import ./playhead
import ./replay { Snapshot }
import ./shop { Shop }
import ./split { Statement }
import ./wording

pub view JobSheet(chosen: Choice, snapshot: Snapshot, actual: Shop?) {
  <section>
    <header>
      <h2 id="job-sheet" tabindex="-1">"Job sheet"</h2>
      if chosen.way_back is not none {
        <button class="ghost small" on.click={choice.go_back()}>
          <Icon name={icons.arrow_left}/>"Back to the late jobs"
        </button>
      }
      <button
        class="ghost small icon"
        aria-label="Close the sheet"
        data-tip="Close, and stay at this moment"
        on.click={choice.close()}
      >
        <Icon name={icons.x}/>
      </button>
    </header>
    if snapshot.shop.find(chosen.number) is some(subject) {
      <Label subject={subject} now={snapshot.shop.now}/>
      if chosen.bookmarks is some(bookmarks) { <BookmarkButtons bookmarks={bookmarks}/> }
      <Story subject={subject} snapshot={snapshot} actual={actual}/>
    } else {
      <p class="muted">"This job hasn’t come in yet."</p>
    }
  </section>
}

view Label(subject: Job, now: Time) {
  <div class="label">
    <h3><cite>{subject.ticket.title}</cite></h3>
    <strong class.late={subject.lateness(now) > 0}>{wording.standing(subject, now)}</strong>
  </div>
  <p class="muted">{subject.ticket.description}</p>
  <p class="muted dates">
    "In {time_text(subject.arrived_at())} · Due {time_text(subject.ticket.due)}"
    if subject.left_at() is some(time) { " · Out {time_text(time)}" }
  </p>
}

view BookmarkButtons(bookmarks: Bookmarks) {
  chosen_at = bookmarks.chosen_at

  <div class="segmented bookmarks" role="group" aria-label="Go to">
    <button aria-pressed={choice.stuck_at == playhead.now} on.click={choice.go_to_stuck()}>
      "When it got stuck"
    </button>
    <button aria-pressed={chosen_at == playhead.now} on.click={playhead.go_to(chosen_at)}>
      "When you chose it"
    </button>
  </div>
}

view Story(subject: Job, snapshot: Snapshot, actual: Shop?) {
  now = snapshot.shop.now
  all = snapshot.hold_ups_of(subject)
  worst = snapshot.worst_hold_up(subject)

  if worst is some(hold_up) { <Obstacle lead="Got stuck" hold_up={hold_up} all={all}/> }
  if snapshot.current_hold_up(subject) is some(current) and worst != current {
    <Obstacle lead="Stuck from" hold_up={current} all={all}/>
  }

  <h4>"Its hours up to {time_text(subject.left_at() else now)}"</h4>
  <Statement account={accounts.of_job(subject, now)}/>
  if actual is some(other) {
    <Beside both={differences.pair(other, subject)} now={now}/>
  }
  <HoldUps all={all}/>
}

view Beside(both: Pair, now: Time) {
  <div class="beside">
    <div class="heading">
      <h4>"Beside what happened"</h4><VerdictMark verdict={both.verdict(now)}/>
    </div>
    <Figures label="This job, beside what happened" rows={both.compared()}/>
  </div>
}

view Obstacle(lead: Str, hold_up: HoldUp, all: List<HoldUp>) {
  since = hold_up.waiting_since(all)

  <div class="obstacle is-{hold_up.cause.name}">
    <strong>"{lead} {time_text(hold_up.from)}, waiting {wording.awaited(hold_up.work)}"</strong>
    <p class="keyed">{wording.heading(hold_up.cause)}</p>
    <ul>
      for i, blocker in hold_up.blockers key i { <li>{wording.blocker(blocker)}</li> }
    </ul>
    if since < hold_up.from {
      <p class="since">"It had already been waiting since {time_text(since)}."</p>
    }
  </div>
}

view HoldUps(all: List<HoldUp>) {
  <h4>"Its hold-ups, in working hours lost"</h4>
  if all.is_empty() { <p class="muted">"Nothing has held it up."</p> }
  for hold_up in all key hold_up.from {
    <button class="plain hold-up" on.click={playhead.go_to(hold_up.from)}>
      <span class="when">{time_text(hold_up.from)}</span>
      <span class="keyed is-{hold_up.cause.name}">{wording.heading(hold_up.cause)}</span>
      <span class="lost">
        if hold_up.lost == 0 { "begins" } else { {hours_text(hold_up.lost)} }
      </span>
    </button>
  }
}
