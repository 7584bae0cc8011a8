// Each log follows the orders and the shop's habits, as the second opinion has them.
import ../samples { combinations }
import ./second_opinion { Stint, is_working_hour, never_yet, opinion_of }

test "in every combination, each binder takes up just the work that the shop's habits call for" {
  set_time_limit(120s)
  opinion = opinion_of(combinations[each(0..combinations.size)])
  for time in calendar.start..=calendar.end {
    var taken = List<Stint>()
    for binder in [Binder.ivy, :tomas, :ruth] {
      is_busy =
        opinion.stints.any(stint => stint.binder == binder and stint.from < time < stint.until)
      is_free = is_working_hour(time) and not is_busy
      begun = opinion.stints.first_where(stint => stint.binder == binder and stint.from == time)
      expect begun.map(stint => (stint.job, stint.press))
        == if is_free { opinion.expected_choice(binder, time, taken) } else { none }
      if begun is some(stint) { taken.push(stint) }
    }
  }
}

test "no job waits for a binder while someone who could do the work is idle" {
  set_time_limit(120s)
  opinion = opinion_of(combinations[each(0..combinations.size)])
  for order in orders.all {
    own = opinion.spells.filter(spell => spell.job == order.number)
    for time in calendar.start..calendar.end {
      if opinion.expected_activity(order, time) != :no_binder { continue }
      needs_emptying = own.any(spell => spell.dry <= time < spell.over)
      task = order.steps[own.count(spell => spell.over <= time)].task
      for binder in Binder.all.filter(each => needs_emptying or opinion.is_able(each, task)) {
        expect opinion.stints.any(
          stint => stint.binder == binder and stint.from <= time < stint.until
        )
      }
    }
  }
}

test "no change alters an arrival, a due date or the length of any work" {
  opinion = opinion_of(combinations[each(0..combinations.size)])
  bindery = replay.at(entries(opinion.changes), calendar.end, opinion.changes).shop
  for i, order in orders.all {
    expect bindery.jobs[i].arrived_at() == order.arrives and bindery.jobs[i].ticket.due == order.due
    finished =
      opinion.stints.filter(stint => stint.job == order.number and stint.until != never_yet)
    for step, stint in finished.filter(each => not each.is_emptying) {
      expect stint.worked() == order.steps[step].handwork
    }

    expect finished.all(stint => not stint.is_emptying or stint.worked() == 1)
  }
}

test "as it happened, nobody goes home with a press half loaded" {
  for stint in opinion_of(as_it_happened).stints {
    if stint.press is not none { expect stint.from / 96 == stint.until / 96 }
  }
}
