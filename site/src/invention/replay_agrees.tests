// The replay agrees with the second opinion.
import ../calendar
import ./fortnight
import ../hours { Hours }
import ./orders
import ../replay
import ../samples { combinations }
import ./second_opinion { opinion_of }

test "the replay counts every quarter of every job as the second opinion does" {
  set_time_limit(120s)
  opinion = opinion_of(combinations[each(0..combinations.size)])
  bindery = replay.at(fortnight.entries(opinion.changes), calendar.end, opinion.changes).shop
  expect bindery.jobs.size == 14
  for i, order in orders.all {
    var expected = Hours {}
    for time in calendar.start..calendar.end {
      activity = opinion.expected_activity(order, time)
      span = bindery.jobs[i].history.spans.first_where(each => each.from <= time < each.until)
      expect span?.state == activity
      if activity is some(heading) { expected.spent_on(heading) += 1 }
    }

    expect bindery.jobs[i].hours() == expected
  }
}
