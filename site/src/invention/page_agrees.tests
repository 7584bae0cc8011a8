// What the page shows agrees with the second opinion.
import test_tabs { css, open_tab }
import ../browsing { choose_in_timeline, choose_late, scrub_to, switch_on }
import ../calendar { hours_text, time_text }
import ../changes { Changes, as_it_happened }
import ../craft { Press }
import ../hours { Activity }
import ./orders
import ../samples { all_but_the_air, combinations }
import ./second_opinion { opinion_of }

with test_tabs

test "the page's presses and rack agree with the second opinion at every quarter" {
  set_time_limit(120s)

  // The second nipping press is tried from the day when Choir Hymnals goes into it.
  second_press = each(false, true)
  opinion = opinion_of(Changes { second_press })
  midnight = calendar.november(if second_press { each(10..=13) } else { each(2..=13) }, 0)
  tab = open_tab("/")
  switch_on(tab, opinion.changes)
  for time in max(midnight, calendar.start)..min(midnight + calendar.day, calendar.end + 1) {
    scrub_to(tab, time)
    expect tab.texts(css(".rack > span")) == opinion.expected_rack(time)
    for press in Press.all {
      if press == :second_nipping and not second_press { continue }
      shown = tab.texts(css(".{press.name} p"))
      for line in opinion.expected_press(press, time) { expect shown.has(line) }
    }
  }
}

test "each job's sheet has the second opinion's account, hold-ups and blockers" {
  set_time_limit(120s)
  opinion = opinion_of(each(as_it_happened, all_but_the_air))
  order = orders.all[each(0..14)]
  tab = open_tab("/")
  choose_in_timeline(tab, order.title)
  switch_on(tab, opinion.changes)
  scrub_to(tab, calendar.end)

  stay = List.filled_by(calendar.end, time => opinion.expected_activity(order, time))
  lines: List<(Activity, Str)> = [
    (:handwork, "Handwork"),
    (:usual_drying, "Usual drying"),
    (:damp, "Added by the damp"),
    (:dry_book, "No press: dry book in it"),
    (:full_press, "No press: in proper use"),
    (:no_binder, "Waiting for a binder"),
    (:shut, "Shop shut"),
  ]
  expect tab.texts(css(".account .keyed dt")) == lines.map(line => "{line.1}")
  expect tab.texts(css(".account .keyed dd"))
    == lines.map(line => hours_text(stay.count(spent => spent == line.0)))

  waits = opinion.expected_waits(order)
  expect tab.texts(css(".hold-up .when")) == waits.map(wait => time_text(wait.from))
  expect tab.texts(css(".hold-up .lost")) == waits.map(wait => hours_text(wait.lost))
  for wait in reverse waits {
    tab.click(css(".hold-up .when", text: time_text(wait.from)))
    obstacle = ".obstacle.is-{wait.cause.name}:not(:has(+ .obstacle))"
    since = opinion.expected_since(order, wait)
    dated = if since == wait.from { "strong" } else { ".since" }
    expect tab.count(css("{obstacle} .since")) == if since == wait.from { 0 } else { 1 }
    expect tab.has_text(css("{obstacle} {dated}"), time_text(since))

    named = tab.texts(css("{obstacle} li"))
    expected = opinion.expected_blockers(order, wait)
    expect named.size == expected.size
    for i, (needed, title) in expected {
      expect named[i].contains(needed) and named[i].contains(title)
    }
  }
}

test "each late job jumps to the second opinion's longest wait before it was due" {
  set_time_limit(120s)
  opinion = opinion_of(combinations[each(0..combinations.size)])
  late = orders.all.filter(
    order => order.due < calendar.end and opinion.expected_activity(order, order.due) is not none
  )
  if opinion.changes == as_it_happened { expect late.size == 5 }
  tab = open_tab("/")
  switch_on(tab, opinion.changes)
  scrub_to(tab, calendar.end)
  expect tab.count(css(".late-job")) == late.size
  for order in late {
    longest = opinion.expected_waits(order)
        .filter(wait => wait.from < order.due)
        .min_by(wait => (-wait.lost, wait.from))
      else panic("nothing held it up")
    choose_late(tab, order.title)
    expect tab.attribute("Moment", "aria-valuetext") == time_text(longest.from)
    tab.click("Back to the late jobs")
  }
}
