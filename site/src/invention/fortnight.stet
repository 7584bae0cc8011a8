// Writes a fortnight's log, by working through the order book with the shop's habits. The replay is
// given only the log.
import ../calendar { Quarters }
import ../changes { Changes, as_it_happened }
import ../craft { Binder, Press }
import ../job { Job }
import ./orders
import ../replay { Entry }
import ../shop { Event, Shop }
import ../waiting

// What happened is written once, when the page is built, and a changed shop's log when it's wanted.
const actual_log: List<Entry> = write_log(as_it_happened)

// package.stet says who may call this.
pub fn entries(changes: Changes = as_it_happened) -> List<Entry> {
  if changes == as_it_happened { actual_log } else { write_log(changes) }
}

const time_to_empty: Quarters = 1

type Writer { shop: Shop, log: List<Entry> = [], work_left: Map<Binder, Quarters> = Map() }

fn write_log(changes: Changes) -> List<Entry> {
  var writer = Writer { shop: Shop(changes) }
  loop {
    writer.hear_news()
    for binder in Binder.all { writer.put_down_finished_work(binder) }

    // The least skilled chooses first, which leaves the others for what only they can do.
    for binder in reverse Binder.all { writer.find_work(binder) }
    if writer.shop.now == calendar.end { return writer.log }
    writer.pass_quarter()
  }
}

fn Writer.record(edit self, event: Event) {
  @shop.apply(event) catch _ { panic("the fortnight has an event that can't happen") }
  @log.push(Entry { at: @shop.now, event })
}

fn Writer.hear_news(edit self) {
  if not @shop.changes.dehumidifier {
    if @shop.now == orders.damp_from { @record(:air_turned(:damp)) }
    if @shop.now == orders.damp_until { @record(:air_turned(:fair)) }
  }

  for order in orders.all {
    if order.arrives == @shop.now { @record(:booked(order.ticket(@shop.changes))) }
  }
}

fn Writer.put_down_finished_work(edit self, binder: Binder) {
  number = waiting.in_hands_of(@shop.jobs, binder)?.ticket.number else return
  if @work_left.get(binder) == 0 { @record(:finished(number)) }
}

fn Writer.find_work(edit self, binder: Binder) {
  if not calendar.is_open(@shop.now) or waiting.in_hands_of(@shop.jobs, binder) is not none {
    return
  }

  (event, length) = next_work(@shop, binder) else return
  @record(event)
  @work_left[binder] = length
}

fn Writer.pass_quarter(edit self) {
  if calendar.is_open(@shop.now) {
    for _, edit left in @work_left { left -= 1 }
  }

  @shop.pass_quarter()
}

// The shop's own habit is to empty a press only when there's nothing to do at the bench.
fn next_work(bindery: Shop, binder: Binder) -> (Event, Quarters)? {
  if bindery.changes.empty_first {
    press_to_empty(bindery, binder) else bench_work(bindery, binder)
  } else {
    bench_work(bindery, binder) else press_to_empty(bindery, binder)
  }
}

// Of the dry books, the one that was booked first.
fn press_to_empty(bindery: Shop, binder: Binder) -> (Event, Quarters)? {
  book = try bindery.jobs.first_where(each => each.stage is :dry(_, _))
  (:began_emptying(book.ticket.number, binder), time_to_empty)
}

// Of the steps that this binder could begin, the one whose job is due soonest.
fn bench_work(bindery: Shop, binder: Binder) -> (Event, Quarters)? {
  possible = bindery.jobs.filter(each => can_begin(bindery, binder, each))
  next = try possible.min_by(each => each.ticket.due)
  (:began(next.ticket.number, binder, free_press(bindery, next)), next.step().handwork)
}

fn can_begin(bindery: Shop, binder: Binder, next: Job) -> Bool {
  has_room = next.step().presses.is_empty() or free_press(bindery, next) is not none
  next.stage is :ready and craft.can_do(binder, next.step().task, bindery.changes) and has_room
}

fn free_press(bindery: Shop, next: Job) -> Press? {
  next.step().presses.first_where(press => waiting.in_press(bindery.jobs, press) is none)
}
