// Writes the fortnight's log, by working through the order book with the shop's habits. That's done
// once, when the page is built, and the replay is given only the log.
import ../calendar { Quarters }
import ../craft { Binder, Press }
import ../job { Job }
import ./orders
import ../replay { Entry }
import ../shop { Event, Shop }
import ../waiting

const log: List<Entry> = write_log()

// package.stet says who may call this. It couldn't do that for a constant.
pub fn entries() -> List<Entry> { log }

const time_to_empty: Quarters = 1

type Writer { shop: Shop, log: List<Entry> = [], work_left: Map<Binder, Quarters> = Map() }

fn write_log() -> List<Entry> {
  var writer = Writer { shop: Shop() }
  loop {
    writer.hear_news()
    for binder in Binder.all { writer.put_down_finished_work(binder) }

    // The least skilled chooses first, which leaves the others for what only they can do.
    for binder in reverse Binder.all { writer.find_work(binder) }
    if writer.shop.now == calendar.end { return writer.log }
    writer.pass_quarter()
  }
}

fn Writer.record(edit self, event: Event) {
  @shop.apply(event) catch _ { panic("the fortnight has an event that can't happen") }
  @log.push(Entry { at: @shop.now, event })
}

fn Writer.hear_news(edit self) {
  if @shop.now == orders.damp_from { @record(:air_turned(:damp)) }
  if @shop.now == orders.damp_until { @record(:air_turned(:fair)) }
  for order in orders.all {
    if order.arrives == @shop.now { @record(:booked(order.ticket())) }
  }
}

fn Writer.put_down_finished_work(edit self, binder: Binder) {
  number = waiting.in_hands_of(@shop.jobs, binder)?.ticket.number else return
  if @work_left.get(binder) == 0 { @record(:finished(number)) }
}

// This is the habit that costs the shop its time. Everyone keeps busy, and a press is emptied only
// by someone who has nothing to do at the bench.
fn Writer.find_work(edit self, binder: Binder) {
  if not calendar.is_open(@shop.now) or waiting.in_hands_of(@shop.jobs, binder) is not none {
    return
  }

  (event, length) = bench_work(@shop, binder) else press_to_empty(@shop, binder) else return
  @record(event)
  @work_left[binder] = length
}

fn Writer.pass_quarter(edit self) {
  if calendar.is_open(@shop.now) {
    for _, edit left in @work_left { left -= 1 }
  }

  @shop.pass_quarter()
}

fn press_to_empty(bindery: Shop, binder: Binder) -> (Event, Quarters)? {
  book = try bindery.jobs.first_where(each => each.stage is :dry(_, _))
  (:began_emptying(book.ticket.number, binder), time_to_empty)
}

// Of the steps that this binder could begin, the one whose job is due soonest.
fn bench_work(bindery: Shop, binder: Binder) -> (Event, Quarters)? {
  possible = bindery.jobs.filter(each => can_begin(bindery, binder, each))
  next = try possible.min_by(each => each.ticket.due)
  (:began(next.ticket.number, binder, free_press(bindery, next)), next.step().handwork)
}

fn can_begin(bindery: Shop, binder: Binder, next: Job) -> Bool {
  has_room = next.step().presses.is_empty() or free_press(bindery, next) is not none
  next.stage is :ready and craft.can_do(binder, next.step().task) and has_room
}

fn free_press(bindery: Shop, next: Job) -> Press? {
  next.step().presses.first_where(press => waiting.in_press(bindery.jobs, press) is none)
}
