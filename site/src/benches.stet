// What each binder has in hand, what's drying on the rack, and which jobs are stuck.
import ./calendar { hours_text }
import ./craft { Binder }
import ./shop { Shop }
import ./usage
import ./wording

pub view Benches(bindery: Shop) {
  <div class="pair">
    <section>
      <h2>"At the benches"</h2>
      <dl class="benches">
        for binder in Binder.all { <Bench binder={binder} bindery={bindery}/> }
        <Rack bindery={bindery}/>
      </dl>
    </section>
    <Stuck bindery={bindery}/>
  </div>
}

view Bench(binder: Binder, bindery: Shop) {
  <div>
    <dt>"{binder.label} " <small>{binder.role}</small></dt>
    <dd>
      match usage.shift_of(bindery, binder) {
        :home => <span class="muted">"gone home"</span>
        :free => <span class="muted">"free"</span>
        :busy(work, title) => <span>"{wording.doing(work)} " <cite>{title}</cite></span>
      }
    </dd>
  </div>
}

view Rack(bindery: Shop) {
  <div>
    <dt>"Drying rack"</dt>
    <dd class="rack">
      for book in bindery.jobs key book.ticket.number {
        if book.stage is :drying(paste, none) {
          <span>
            <cite>{book.ticket.title}</cite> ", {hours_text(paste.time_left(bindery.air))} left"
          </span>
        }
      }
      if not bindery.jobs.any(book => book.stage is :drying(_, none)) {
        <span class="muted">"empty"</span>
      }
    </dd>
  </div>
}

view Stuck(bindery: Shop) {
  <section class="stuck">
    <h2>"Losing time now"</h2>
    <ul>
      for book in bindery.jobs key book.ticket.number {
        cause = bindery.cause_of_delay(book) else continue
        <li>
          <span><cite>{book.ticket.title}</cite> " waits {wording.awaited(book.work())}"</span>
          <small class="keyed is-{cause.name}">{wording.heading(cause)}</small>
        </li>
      }
    </ul>
    if not calendar.is_open(bindery.now) {
      <p class="muted">"The shop is shut. Paste goes on drying, and the rest waits for opening."</p>
    } else if bindery.jobs.all(book => bindery.cause_of_delay(book) is none) {
      <p class="muted">"Nothing. Every job is in hand or drying."</p>
    }
  </section>
}
