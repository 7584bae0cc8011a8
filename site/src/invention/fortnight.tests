import test_tabs { css, open_tab }
import ../browsing { choose_in_timeline, choose_late, scrub_to, switch_on }
import ../calendar { Time, hours_text, time_text }
import ../craft { Step, Task }
import ../hours { Activity, Hours }
import ../samples { all_but_the_air, combinations }

// A slow second opinion. It reads the log directly, and shares no rule with the replay.

data Stint { job: Int, binder: Binder, press: Press?, is_emptying: Bool, from: Time, until: Time }

// One step of one job. It's `over` when the book is dry and out of its press.
data Spell { job: Int, press: Press?, from: Time, pasted: Time, usual: Int, dry: Time, over: Time }

data Opinion { changes: Changes, stints: List<Stint>, spells: List<Spell> = [] }

const never_yet = 1_000_000

fn is_working_hour(time: Time) -> Bool { time / 96 is not 5 | 6 and 32 <= time % 96 < 68 }

fn Opinion.is_damp(self, time: Time) -> Bool {
  not @changes.dehumidifier and orders.damp_from <= time < orders.damp_until
}

fn Opinion.is_able(self, binder: Binder, task: Task) -> Bool {
  match task {
    :mend | :letter => binder == :ruth or (binder == :tomas and @changes.tomas_mends)
    :back | :case_in | :cover => binder != :ivy
    :sew | :glue | :make_case => true
  }
}

fn Opinion.presses_for(self, step: Step) -> List<Press> {
  if @changes.second_press and step.presses.has(:nipping) {
    [:nipping, :second_nipping, :standing]
  } else {
    step.presses
  }
}

fn stints_in(log: [Entry]) -> List<Stint> {
  log.filter_map(entry => {
    (number, binder, press, is_emptying): (Int, Binder, Press?, Bool) = match entry.event {
      :began(which, who, place) => (which, who, place, false)
      :began_emptying(which, who) => (which, who, none, true)
      else => return none
    }

    ending = log.first_where(later => later.at > entry.at and later.event == :finished(number))
    Stint {
      job: number,
      binder,
      press,
      is_emptying,
      from: entry.at,
      until: ending?.at else never_yet,
    }
  })
}

fn Opinion.dry_at(self, pasted: Time, usual: Int) -> Time {
  var time = pasted, dried = 0.0
  while dried < F64(usual) {
    dried += if @is_damp(time) { 0.5 } else { 1.0 }
    time += 1
  }

  time
}

fn Opinion.spells_of(self, order: orders.Order) -> List<Spell> {
  own = @stints.filter(stint => stint.job == order.number)
  var spells = List<Spell>()
  for i, stint in own.filter(each => not each.is_emptying) {
    usual = order.steps[i].drying
    dry = @dry_at(stint.until, usual)
    emptied = own.first_where(each => each.is_emptying and each.from > stint.from)?.until
    over = if stint.press is none { dry } else { emptied else never_yet }
    spells.push(Spell {
      job: stint.job,
      press: stint.press,
      from: stint.from,
      pasted: stint.until,
      usual,
      dry,
      over,
    })
  }

  spells
}

fn opinion_of(changes: Changes) -> Opinion {
  begun = Opinion { changes, stints: stints_in(entries(changes)) }
  Opinion { ..begun, spells: orders.all.flat_map(order => begun.spells_of(order)) }
}

fn Opinion.expected_activity(self, order: orders.Order, time: Time) -> Activity? {
  own = @spells.filter(spell => spell.job == order.number)
  step = try order.steps.get(own.count(spell => spell.over <= time))
  if time < order.arrives { return none }
  if own.first_where(spell => spell.pasted <= time < spell.dry) is some(wet) {
    return if time < wet.pasted + wet.usual { :drying } else { :damp }
  }

  if not is_working_hour(time) { return :shut }
  if @stints.any(each => each.job == order.number and each.from <= time < each.until) {
    return :handwork
  }

  if own.any(spell => spell.dry <= time < spell.over) { return :no_binder }

  in_the_way = @spells.filter(
    spell => spell.from <= time < spell.over
      and @presses_for(step).any(press => spell.press == press)
  )
  if @presses_for(step).is_empty() or in_the_way.size < @presses_for(step).size {
    return :no_binder
  }

  if in_the_way.any(spell => spell.dry <= time) { :dry_book } else { :full_press }
}

test "the replay counts every quarter of every job as the second opinion does" {
  set_time_limit(120s)
  opinion = opinion_of(combinations[each(0..combinations.size)])
  bindery = replay.at(entries(opinion.changes), calendar.end, opinion.changes).shop
  expect bindery.jobs.size == 14
  for i, order in orders.all {
    var expected = Hours {}
    for time in calendar.start..calendar.end {
      activity = opinion.expected_activity(order, time)
      span = bindery.jobs[i].history.spans.first_where(each => each.from <= time < each.until)
      expect span?.state == activity
      if activity is some(heading) { expected.spent_on(heading) += 1 }
    }

    expect bindery.jobs[i].hours() == expected
  }
}

test "no job waits for a binder while someone who could do the work is idle" {
  set_time_limit(120s)
  opinion = opinion_of(combinations[each(0..combinations.size)])
  for order in orders.all {
    own = opinion.spells.filter(spell => spell.job == order.number)
    for time in calendar.start..calendar.end {
      if opinion.expected_activity(order, time) != :no_binder { continue }
      needs_emptying = own.any(spell => spell.dry <= time < spell.over)
      task = order.steps[own.count(spell => spell.over <= time)].task
      for binder in Binder.all.filter(each => needs_emptying or opinion.is_able(each, task)) {
        expect opinion.stints.any(
          stint => stint.binder == binder and stint.from <= time < stint.until
        )
      }
    }
  }
}

// The job that a free binder should take up, and the press to put it in. `taken` is what those who
// chose first have just begun.
fn Opinion.expected_choice(self, binder: Binder, time: Time, taken: [Stint]) -> (Int, Press?)? {
  under_way = @spells.filter(spell => spell.from < time < spell.over)
  var bench = List<(Int, Press?)>(), dry = List<(Int, Press?)>()
  for order in orders.all.sorted_by(each => each.arrives) {
    if time < order.arrives or taken.any(stint => stint.job == order.number) { continue }
    if under_way.first_where(spell => spell.job == order.number) is some(own) {
      if own.dry <= time { dry.push((order.number, none)) }
      continue
    }

    done = @spells.count(spell => spell.job == order.number and spell.over <= time)
    step = order.steps.get(done) else continue
    free = @presses_for(step).first_where(
      press => under_way.all(spell => spell.press != press)
        and taken.all(stint => stint.press != press)
    )
    if @is_able(binder, step.task) and (@presses_for(step).is_empty() or free is not none) {
      bench.push((order.number, free))
    }
  }

  bench.sort_by(choice => orders.all[choice.0 - 101].due)
  (if @changes.empty_first { dry + bench } else { bench + dry }).first()
}

test "in every combination, each binder takes up just the work that the shop's habits call for" {
  set_time_limit(120s)
  opinion = opinion_of(combinations[each(0..combinations.size)])
  for time in calendar.start..=calendar.end {
    var taken = List<Stint>()
    for binder in [Binder.ivy, :tomas, :ruth] {
      is_busy =
        opinion.stints.any(stint => stint.binder == binder and stint.from < time < stint.until)
      is_free = is_working_hour(time) and not is_busy
      begun = opinion.stints.first_where(stint => stint.binder == binder and stint.from == time)
      expect begun.map(stint => (stint.job, stint.press))
        == if is_free { opinion.expected_choice(binder, time, taken) } else { none }
      if begun is some(stint) { taken.push(stint) }
    }
  }
}

test "no change alters an arrival, a due date or the length of any work" {
  opinion = opinion_of(combinations[each(0..combinations.size)])
  bindery = replay.at(entries(opinion.changes), calendar.end, opinion.changes).shop
  for i, order in orders.all {
    expect bindery.jobs[i].arrived_at() == order.arrives and bindery.jobs[i].ticket.due == order.due
    finished =
      opinion.stints.filter(stint => stint.job == order.number and stint.until != never_yet)
    for step, stint in finished.filter(each => not each.is_emptying) {
      expect stint.worked() == order.steps[step].handwork
    }

    expect finished.all(stint => not stint.is_emptying or stint.worked() == 1)
  }
}

fn Stint.worked(self) -> Int {
  List.filled_by(@until - @from, i => @from + i).count(is_working_hour)
}

test "as it happened, nobody goes home with a press half loaded" {
  for stint in opinion_of(as_it_happened).stints {
    if stint.press is not none { expect stint.from / 96 == stint.until / 96 }
  }
}

fn title_of(number: Int) -> Text { orders.all[number - 101].title }

// How long a wet book would still take, if the air stayed as it is at this time.
fn Opinion.expected_left(self, wet: Spell, time: Time) -> Int {
  var halves = 2 * wet.usual
  for earlier in wet.pasted..time {
    halves -= if @is_damp(earlier) { 1 } else { 2 }
  }

  if @is_damp(time) { halves } else { (halves + 1) / 2 }
}

// The book in a press, and the line about its drying.
fn Opinion.expected_press(self, press: Press, time: Time) -> List<Text> {
  spell = @spells.first_where(each => each.press == press and each.from <= time < each.over)
    else return ["Empty"]
  title = title_of(spell.job)
  if time < spell.pasted {
    return [title, "Then {hours_text(spell.usual)} to dry in fair air"]
  }

  if time == spell.dry { return [title, "Just dry"] }
  if time > spell.dry { return [title, "Dry for {hours_text(time - spell.dry)}"] }

  left = @expected_left(spell, time)
  air = if @is_damp(time) { "damp" } else { "fair" }
  [
    title,
    "{hours_text(left)} of drying left",
    "Dry {time_text(time + left)} if the air stays {air}",
  ]
}

fn Opinion.expected_rack(self, time: Time) -> List<Text> {
  wet = @spells.filter(each => each.press is none and each.pasted <= time < each.dry)
  if wet.is_empty() { return ["empty"] }
  wet.map(each => "{title_of(each.job)}, {hours_text(@expected_left(each, time))} left")
}

test "the page's presses and rack agree with the second opinion at every quarter" with test_tabs {
  set_time_limit(120s)

  // The second nipping press is tried from the day when Choir Hymnals goes into it.
  second_press = each(false, true)
  opinion = opinion_of(Changes { second_press })
  midnight = calendar.november(if second_press { each(10..=13) } else { each(2..=13) }, 0)
  tab = open_tab("/")
  switch_on(tab, opinion.changes)
  for time in max(midnight, calendar.start)..min(midnight + calendar.day, calendar.end + 1) {
    scrub_to(tab, time)
    expect tab.texts(css(".rack > span")) == opinion.expected_rack(time)
    for press in Press.all {
      if press == :second_nipping and not second_press { continue }
      shown = tab.texts(css(".{press.name} p"))
      for line in opinion.expected_press(press, time) { expect shown.has(line) }
    }
  }
}

// A run of working quarters that were all lost for one reason.
data Wait { cause: Activity, from: Time, lost: Int }

fn Opinion.expected_waits(self, order: orders.Order) -> List<Wait> {
  var waits = List<Wait>(), previous: Activity? = none
  for time in calendar.start..calendar.end {
    activity = @expected_activity(order, time) else continue
    if activity == :shut { continue }
    if activity is :dry_book | :full_press | :no_binder {
      if previous != activity { waits.push(Wait { cause: activity, from: time, lost: 0 }) }
      waits[waits.size - 1].lost += 1
    }

    previous = activity
  }

  waits
}

// The first working quarter since the job came in, or was last in hand or drying.
fn Opinion.expected_since(self, order: orders.Order, wait: Wait) -> Time {
  var since = wait.from
  for time in reverse order.arrives..wait.from {
    if @expected_activity(order, time) is some(:handwork | :drying | :damp) { break }
    if is_working_hour(time) { since = time }
  }

  since
}

// Each press or binder that was in the way as a wait began, and the book that had it.
fn Opinion.expected_blockers(self, order: orders.Order, wait: Wait) -> List<(Text, Text)> {
  time = wait.from
  own = @spells.filter(spell => spell.job == order.number)
  step = order.steps[own.count(spell => spell.over <= time)]
  if wait.cause != :no_binder {
    return @presses_for(step).map(press => ("{press.label}", @expected_press(press, time)[0]))
  }

  needs_emptying = own.any(spell => spell.dry <= time < spell.over)
  Binder.all.filter(binder => needs_emptying or @is_able(binder, step.task)).map(binder => {
    stint = @stints.first_where(each => each.binder == binder and each.from <= time < each.until)
      else panic("a binder was free")
    ("{binder.label}", title_of(stint.job))
  })
}

test "each job's sheet has the second opinion's account, hold-ups and blockers" with test_tabs {
  set_time_limit(120s)
  opinion = opinion_of(each(as_it_happened, all_but_the_air))
  order = orders.all[each(0..14)]
  tab = open_tab("/")
  choose_in_timeline(tab, order.title)
  switch_on(tab, opinion.changes)
  scrub_to(tab, calendar.end)

  stay = List.filled_by(calendar.end, time => opinion.expected_activity(order, time))
  lines: List<(Activity, Str)> = [
    (:handwork, "Handwork"),
    (:drying, "Usual drying"),
    (:damp, "Added by the damp"),
    (:dry_book, "No press: dry book in it"),
    (:full_press, "No press: in proper use"),
    (:no_binder, "Waiting for a binder"),
    (:shut, "Shop shut"),
  ]
  expect tab.texts(css(".account .keyed dt")) == lines.map(line => "{line.1}")
  expect tab.texts(css(".account .keyed dd"))
    == lines.map(line => hours_text(stay.count(spent => spent == line.0)))

  waits = opinion.expected_waits(order)
  expect tab.texts(css(".hold-up .when")) == waits.map(wait => time_text(wait.from))
  expect tab.texts(css(".hold-up .lost")) == waits.map(wait => hours_text(wait.lost))
  for wait in reverse waits {
    tab.click(css(".hold-up .when", text: time_text(wait.from)))
    obstacle = ".obstacle.is-{wait.cause.name}:not(:has(+ .obstacle))"
    since = opinion.expected_since(order, wait)
    dated = if since == wait.from { "strong" } else { ".since" }
    expect tab.count(css("{obstacle} .since")) == if since == wait.from { 0 } else { 1 }
    expect tab.has_text(css("{obstacle} {dated}"), time_text(since))

    named = tab.texts(css("{obstacle} li"))
    expected = opinion.expected_blockers(order, wait)
    expect named.size == expected.size
    for i, (needed, title) in expected {
      expect named[i].contains(needed) and named[i].contains(title)
    }
  }
}

test "each late job jumps to the second opinion's longest wait before it was due" with test_tabs {
  set_time_limit(120s)
  opinion = opinion_of(combinations[each(0..combinations.size)])
  late = orders.all.filter(
    order => order.due < calendar.end and opinion.expected_activity(order, order.due) is not none
  )
  if opinion.changes == as_it_happened { expect late.size == 5 }
  tab = open_tab("/")
  switch_on(tab, opinion.changes)
  scrub_to(tab, calendar.end)
  expect tab.count(css(".late-job")) == late.size
  for order in late {
    longest = opinion.expected_waits(order)
        .filter(wait => wait.from < order.due)
        .min_by(wait => (-wait.lost, wait.from))
      else panic("nothing held it up")
    choose_late(tab, order.title)
    expect tab.attribute("Moment", "aria-valuetext") == time_text(longest.from)
    tab.click("Back to the late jobs")
  }
}
