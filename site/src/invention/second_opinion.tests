// A slow second opinion. It reads the log directly, and must share no rule with the replay or with
// the log's writer. The other tests in this folder hold the log, the replay and the page to it.
import ../calendar { Time, hours_text, time_text }
import ../changes { Changes }
import ../craft { Binder, Press, Step, Task }
import ./fortnight
import ../hours { Activity }
import ./orders
import ../replay { Entry }

internal data Stint {
  job: Int,
  binder: Binder,
  press: Press?,
  is_emptying: Bool,
  from: Time,
  until: Time,
}

// One step of one job. It's `over` when the book is dry and out of its press.
internal data Spell {
  job: Int,
  press: Press?,
  from: Time,
  pasted: Time,
  usual: Int,
  dry: Time,
  over: Time,
}

internal data Opinion { changes: Changes, stints: List<Stint>, spells: List<Spell> = [] }

internal const never_yet = 1_000_000

internal fn is_working_hour(time: Time) -> Bool { time / 96 is not 5 | 6 and 32 <= time % 96 < 68 }

internal fn Stint.worked(self) -> Int {
  List.filled_by(@until - @from, i => @from + i).count(is_working_hour)
}

fn Opinion.is_damp(self, time: Time) -> Bool {
  not @changes.dehumidifier and orders.damp_from <= time < orders.damp_until
}

internal fn Opinion.is_able(self, binder: Binder, task: Task) -> Bool {
  match task {
    :mend | :letter => binder == :ruth or (binder == :tomas and @changes.tomas_mends)
    :back | :case_in | :cover => binder != :ivy
    :sew | :glue | :make_case => true
  }
}

fn Opinion.presses_for(self, step: Step) -> List<Press> {
  if @changes.second_press and step.presses.has(:nipping) {
    [:nipping, :second_nipping, :standing]
  } else {
    step.presses
  }
}

fn stints_in(log: [Entry]) -> List<Stint> {
  log.filter_map(entry => {
    (number, binder, press, is_emptying): (Int, Binder, Press?, Bool) = match entry.event {
      :began(which, who, place) => (which, who, place, false)
      :began_emptying(which, who) => (which, who, none, true)
      else => return none
    }

    ending = log.first_where(later => later.at > entry.at and later.event == :finished(number))
    Stint {
      job: number,
      binder,
      press,
      is_emptying,
      from: entry.at,
      until: ending?.at else never_yet,
    }
  })
}

fn Opinion.dry_at(self, pasted: Time, usual: Int) -> Time {
  var time = pasted, dried = 0.0
  while dried < F64(usual) {
    dried += if @is_damp(time) { 0.5 } else { 1.0 }
    time += 1
  }

  time
}

fn Opinion.spells_of(self, order: orders.Order) -> List<Spell> {
  own = @stints.filter(stint => stint.job == order.number)
  var spells = List<Spell>()
  for i, stint in own.filter(each => not each.is_emptying) {
    usual = order.steps[i].drying
    dry = @dry_at(stint.until, usual)
    emptied = own.first_where(each => each.is_emptying and each.from > stint.from)?.until
    over = if stint.press is none { dry } else { emptied else never_yet }
    spells.push(Spell {
      job: stint.job,
      press: stint.press,
      from: stint.from,
      pasted: stint.until,
      usual,
      dry,
      over,
    })
  }

  spells
}

internal fn opinion_of(changes: Changes) -> Opinion {
  begun = Opinion { changes, stints: stints_in(fortnight.entries(changes)) }
  Opinion { ..begun, spells: orders.all.flat_map(order => begun.spells_of(order)) }
}

internal fn Opinion.expected_activity(self, order: orders.Order, time: Time) -> Activity? {
  own = @spells.filter(spell => spell.job == order.number)
  step = try order.steps.get(own.count(spell => spell.over <= time))
  if time < order.arrives { return none }
  if own.first_where(spell => spell.pasted <= time < spell.dry) is some(wet) {
    return if time < wet.pasted + wet.usual { :usual_drying } else { :damp }
  }

  if not is_working_hour(time) { return :shut }
  if @stints.any(each => each.job == order.number and each.from <= time < each.until) {
    return :handwork
  }

  if own.any(spell => spell.dry <= time < spell.over) { return :no_binder }

  in_the_way = @spells.filter(
    spell => spell.from <= time < spell.over
      and @presses_for(step).any(press => spell.press == press)
  )
  if @presses_for(step).is_empty() or in_the_way.size < @presses_for(step).size {
    return :no_binder
  }

  if in_the_way.any(spell => spell.dry <= time) { :dry_book } else { :full_press }
}

// The job that a free binder should take up, and the press to put it in. `taken` is what those who
// chose first have just begun.
internal fn Opinion.expected_choice(
  self,
  binder: Binder,
  time: Time,
  taken: [Stint],
) -> (Int, Press?)? {
  under_way = @spells.filter(spell => spell.from < time < spell.over)
  var bench = List<(Int, Press?)>(), dry = List<(Int, Press?)>()
  for order in orders.all.sorted_by(each => each.arrives) {
    if time < order.arrives or taken.any(stint => stint.job == order.number) { continue }
    if under_way.first_where(spell => spell.job == order.number) is some(own) {
      if own.dry <= time { dry.push((order.number, none)) }
      continue
    }

    done = @spells.count(spell => spell.job == order.number and spell.over <= time)
    step = order.steps.get(done) else continue
    free = @presses_for(step).first_where(
      press => under_way.all(spell => spell.press != press)
        and taken.all(stint => stint.press != press)
    )
    if @is_able(binder, step.task) and (@presses_for(step).is_empty() or free is not none) {
      bench.push((order.number, free))
    }
  }

  bench.sort_by(choice => orders.all[choice.0 - 101].due)
  (if @changes.empty_first { dry + bench } else { bench + dry }).first()
}

fn title_of(number: Int) -> Text { orders.all[number - 101].title }

// How long a wet book would still take, if the air stayed as it is at this time.
fn Opinion.expected_left(self, wet: Spell, time: Time) -> Int {
  var halves = 2 * wet.usual
  for earlier in wet.pasted..time {
    halves -= if @is_damp(earlier) { 1 } else { 2 }
  }

  if @is_damp(time) { halves } else { (halves + 1) / 2 }
}

// The book in a press, and the line about its drying.
internal fn Opinion.expected_press(self, press: Press, time: Time) -> List<Text> {
  spell = @spells.first_where(each => each.press == press and each.from <= time < each.over)
    else return ["Empty"]
  title = title_of(spell.job)
  if time < spell.pasted {
    return [title, "Then {hours_text(spell.usual)} to dry in fair air"]
  }

  if time == spell.dry { return [title, "Just dry"] }
  if time > spell.dry { return [title, "Dry for {hours_text(time - spell.dry)}"] }

  left = @expected_left(spell, time)
  air = if @is_damp(time) { "damp" } else { "fair" }
  [
    title,
    "{hours_text(left)} of drying left",
    "Dry {time_text(time + left)} if the air stays {air}",
  ]
}

internal fn Opinion.expected_rack(self, time: Time) -> List<Text> {
  wet = @spells.filter(each => each.press is none and each.pasted <= time < each.dry)
  if wet.is_empty() { return ["empty"] }
  wet.map(each => "{title_of(each.job)}, {hours_text(@expected_left(each, time))} left")
}

// A run of working quarters that were all lost for one reason.
internal data Wait { cause: Activity, from: Time, lost: Int }

internal fn Opinion.expected_waits(self, order: orders.Order) -> List<Wait> {
  var waits = List<Wait>(), previous: Activity? = none
  for time in calendar.start..calendar.end {
    activity = @expected_activity(order, time) else continue
    if activity == :shut { continue }
    if activity is :dry_book | :full_press | :no_binder {
      if previous != activity { waits.push(Wait { cause: activity, from: time, lost: 0 }) }
      waits[waits.size - 1].lost += 1
    }

    previous = activity
  }

  waits
}

// The first working quarter since the job came in, or was last in hand or drying.
internal fn Opinion.expected_since(self, order: orders.Order, wait: Wait) -> Time {
  var since = wait.from
  for time in reverse order.arrives..wait.from {
    if @expected_activity(order, time) is some(:handwork | :usual_drying | :damp) { break }
    if is_working_hour(time) { since = time }
  }

  since
}

// Each press or binder that was in the way as a wait began, and the book that had it.
internal fn Opinion.expected_blockers(self, order: orders.Order, wait: Wait) -> List<(Text, Text)> {
  time = wait.from
  own = @spells.filter(spell => spell.job == order.number)
  step = order.steps[own.count(spell => spell.over <= time)]
  if wait.cause != :no_binder {
    return @presses_for(step).map(press => ("{press.label}", @expected_press(press, time)[0]))
  }

  needs_emptying = own.any(spell => spell.dry <= time < spell.over)
  Binder.all.filter(binder => needs_emptying or @is_able(binder, step.task)).map(binder => {
    stint = @stints.first_where(each => each.binder == binder and each.from <= time < each.until)
      else panic("a binder was free")
    ("{binder.label}", title_of(stint.job))
  })
}
