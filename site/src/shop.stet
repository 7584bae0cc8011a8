// The shop at one moment. Only two things change it: an event, and a quarter of an hour going by.
import ./calendar { Time }
import ./changes { Changes, as_it_happened }
import ./craft { Binder, JobNumber, Press, Ticket }
import ./hours { Activity, Hours }
import ./job { Impossible, Job }
import ./paste { Air, Paste }
import ./shares
import ./waiting

pub type Event =
  | booked(Ticket)
  | began(JobNumber, Binder, Press?)
  | began_emptying(JobNumber, Binder)
  | finished(JobNumber)
  | air_turned(Air)

pub type Shop {
  pub readonly changes: Changes,
  pub readonly now: Time,
  pub readonly air: Air,
  pub readonly jobs: List<Job>,
}
  // Every job's time is counted up to now, or up to when it left.
  claim every each in @jobs { each.history.until == (each.left_at() else @now) }
  // No press holds two books, and no binder has two in hand.
  claim every i in 0..@jobs.size {
    every j in 0..@jobs.size { i == j or are_apart(@jobs[i], @jobs[j]) }
  }
  // No two jobs have the same number.
  claim every i in 0..@jobs.size {
    every j in 0..@jobs.size { i == j or @jobs[i].ticket.number != @jobs[j].ticket.number }
  }
  // No book is in a press that this shop hasn't got, or with a binder who can't do its work here.
  claim every each in @jobs {
    (if each.press() is some(press) { craft.has_press(@changes, press) })
      and (if each.binder() is some(binder) { each.work().suits(binder, @changes) })
  }

spec fn are_apart(a: Job, b: Job) -> Bool {
  (a.press() is none or a.press() != b.press()) and (a.binder() is none or a.binder() != b.binder())
}

pub proof fn hours_add_up_to_the_stay(shop: Shop, index: Size) {
  require index < shop.jobs.size

  spec counted = shop.jobs[index].hours()
  claim counted.handwork + counted.drying() + counted.delay() == shop.jobs[index].stay(shop.now)
}

// Shares are worked out from an account's lines, but they're shares of the stay by the clock.
pub proof fn shares_are_of_the_stay(shop: Shop, index: Size) {
  require index < shop.jobs.size and shop.jobs[index].stay(shop.now) > 0

  spec counted = shop.jobs[index].hours()
  claim shares.of(counted).total() == 100
  claim shares.are_near(shares.of(counted), counted, shop.jobs[index].stay(shop.now))
}

pub proof fn the_shops_shares_are_of_all_stays(shop: Shop) {
  require all_stays(shop.jobs, shop.now) > 0
  claim shares.of(shop.hours()).total() == 100
  claim shares.are_near(shares.of(shop.hours()), shop.hours(), all_stays(shop.jobs, shop.now))
}

spec fn all_stays(jobs: [Job], now: Time) -> Int {
  jobs.sum(each => (each.left_at() else now) - each.arrived_at())
}

pub fn Shop.new(changes: Changes = as_it_happened) -> Shop {
  Shop { changes, now: calendar.start, air: :fair, jobs: [] }
}

pub fn Shop.find(self, number: JobNumber) -> read Job? {
  @jobs.first_where(each => each.ticket.number == number)
}

pub fn Shop.hours(self) -> Hours {
  claim result.total() == all_stays(@jobs, @now)
  claim every heading: Activity { result.spent_on(heading) >= 0 }
  claim every heading: Activity {
    result.spent_on(heading) == @jobs.sum(each => each.history.time_in(heading))
  }

  var counted = Hours {}
  for i, subject in @jobs {
    invariant counted.total() == all_stays(@jobs[..i], @now)
    invariant every heading: Activity { counted.spent_on(heading) >= 0 }

    hours.add(edit counted, subject.history)
  }

  counted
}

pub fn Shop.late_jobs(self) -> List<Job> {
  claim is_permutation(result, @jobs.filter(each => (each.left_at() else @now) > each.ticket.due))

  @jobs.filter(each => each.lateness(@now) > 0).sorted_by(each => -each.lateness(@now))
}

// Returns none unless the job is losing time that could be avoided.
pub fn Shop.cause_of_delay(self, subject: Job) -> Activity? {
  activity = try waiting.activity(subject, @jobs, @now)
  if activity.is_avoidable() { activity } else { none }
}

pub fn Shop.presses(self) -> List<Press> {
  Press.all.filter(press => craft.has_press(@changes, press))
}

// The jobs that have stalled for want of a press, and could use this one.
pub fn Shop.queue_for(self, press: Press) -> List<Job> {
  @jobs.filter(
    each => @cause_of_delay(each) is some(:dry_book | :full_press)
      and each.step().presses.has(press)
  )
}

pub fn Shop.apply(edit self, event: Event) {
  claim @now == old @now

  // An event takes no time, so it changes no job's hours, and a new job has none.
  claim @jobs.size >= old @jobs.size
  claim every i, each in @jobs {
    if i < old @jobs.size {
      identical(each.history, (old @jobs)[i].history)
        and identical(each.ticket, (old @jobs)[i].ticket)
    } else {
      each.history.spans.is_empty()
    }
  }

  // No event dries a wet book or moves it, and only the weather changes the air.
  claim every i, before in old @jobs {
    if before.stage is :drying(_, _) { @jobs[i].stage == before.stage }
  }

  claim @air == if event is :air_turned(turned) { turned } else { old @air }

  // A job's stay begins at the moment when it's booked.
  claim if succeeds and event is :booked(booked) {
    @jobs.last() is some(new) and identical(new.ticket, booked) and new.arrived_at() == @now
  }

  match event {
    :booked(ticket) => {
      if @find(ticket.number) is not none { fail Impossible.booked_twice }
      @jobs.push(Job(ticket, @now))
    }
    :began(number, binder, press) => {
      @check_free(binder, press)
      @jobs[@position(number)].begin_step(binder, press, @changes)
    }
    :began_emptying(number, binder) => {
      @check_free(binder, none)
      @jobs[@position(number)].begin_emptying(binder)
    }
    :finished(number) => @jobs[@position(number)].finish_handwork(@now)
    :air_turned(air) => @air = air
  }
}

pub fn Shop.pass_quarter(edit self) {
  claim @now == old @now + 1

  // The quarter goes on the line that each job's state calls for, and on no other.
  claim @jobs.size == old @jobs.size
  claim every i, before in old @jobs {
    is_a_quarter_on(@jobs[i], before, waiting.activity(before, old @jobs, old @now))
  }

  // Wet paste dries by the air as it is for that quarter.
  claim every i, before in old @jobs {
    if before.stage is :drying(wet, _) { paste_of(@jobs[i]) == wet.after_a_quarter(old @air) }
  }

  // No book leaves its press by itself, and one that dries in it is dry from that moment.
  claim every i, before in old @jobs { @jobs[i].press() == before.press() }
  claim every i, before in old @jobs {
    if @jobs[i].dry_since() is some(since) { since == (before.dry_since() else @now) }
  }

  // Every job is judged by the shop as the quarter began, so their order makes no difference.
  activities = @jobs.map(each => waiting.activity(each, @jobs, @now))
  for i, activity in activities {
    if activity is some(heading) { @jobs[i].spend_quarter(heading, @air) }
  }

  @now += 1
}

spec fn is_a_quarter_on(after: Job, before: Job, activity: Activity?) -> Bool {
  identical(after.ticket, before.ticket) and every heading: Activity {
    after.history.time_in(heading)
      == before.history.time_in(heading) + if activity == heading { 1 } else { 0 }
  }
}

spec fn paste_of(book: Job) -> Paste? {
  if book.stage is :drying(wet, _) { wet } else { none }
}

fn Shop.position(self, number: JobNumber) -> Size {
  @jobs.find_where(each => each.ticket.number == number) else fail Impossible.unknown_job
}

fn Shop.check_free(self, binder: Binder, press: Press?) {
  if waiting.in_hands_of(@jobs, binder) is not none { fail Impossible.binder_busy }
  if press is some(wanted) and waiting.in_press(@jobs, wanted) is not none {
    fail Impossible.press_full
  }
}
