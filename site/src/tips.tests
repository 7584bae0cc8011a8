// A tooltip is as true of the moment on the clock as the rest of the page.
import sim { always }
import test_tabs { BrowserTab, css, open_tab, role, wait }
import ./browsing { all_lanes, clock, lane_of, last_bar, open_at, scrub }

with test_tabs

fn tooltip(tab: BrowserTab) -> Text? { tab.texts(role(:tooltip)).first() }

const last_red_bar = "{lane_of("Kitchen Notebook")} .is-dry_book[data-tip$='Fri 13, 08:00']"

test "a tooltip that opened during play doesn't keep its hours" {
  tab = open_tab("/")
  tab.click("Play")
  tab.hover(css(last_red_bar))
  wait(6s)
  expect clock(tab) == "Friday 13 November 17:00"
  expect tooltip(tab) is none
    or tooltip(tab) == "No press: dry book in it · 4¼ h from Fri 13, 08:00"
}

test "with the clock paused, a tooltip opens and stays open" {
  tab = open_tab("/")
  tab.hover(css(last_red_bar))
  for _ in 0..3 {
    wait(1s)
    expect tooltip(tab) == "No press: dry book in it · 3 h from Fri 13, 08:00"
  }
}

// A press or a key hides any tooltip. A screen reader's click is neither.
fn activate(tab: BrowserTab, target: Str) { tab.fire_event(target, "click") }

type Cause = play | step_on | step_back | go_to_start | switch

fn change_the_page(tab: BrowserTab, cause: Cause) {
  match cause {
    :play => activate(tab, "Play")
    :step_on => activate(tab, "Forward an hour")
    :step_back => activate(tab, "Back an hour")
    :go_to_start => activate(tab, "Go to the start")
    :switch => activate(tab, "As it happened")
  }
}

fn is_true_or_closed(tab: BrowserTab, bar: Str) -> Bool {
  shown = tooltip(tab) else return true
  tab.count(bar) == 1 and tab.attribute(bar, "data-tip") == shown
}

const second_press = "A second nipping press"

test "in every lane, a tooltip says what its bar now does, or closes" {
  set_time_limit(120s)
  cause = each(Cause.play, Cause.step_on, Cause.step_back, Cause.go_to_start, Cause.switch)
  has_opened = each(false, true)
  tab = open_at(10, 9)
  tab.click(second_press)
  tab.click("Timeline")
  lanes = all_lanes(jobs: tab.count(css(".jobs .lane")))
  expect lanes.size == tab.count(css(".lane"))

  for lane in lanes {
    if not tab.is_checked(second_press) { tab.click(second_press) }
    scrub(tab, 10, 9)
    last = css(last_bar(lane))
    tip = tab.attribute(last, "data-tip") else panic("the bar has no tip")
    from = tip.cut_text(" from ").1 else panic("the tip has no start")

    // Straight after one tooltip, the next would open with no delay.
    tab.hover(css("h1"))
    wait(1s)
    tab.hover(last)
    wait(if has_opened { 500ms } else { 100ms })
    expect tooltip(tab) == if has_opened { some(tip) } else { none }

    change_the_page(tab, cause)
    bar = css("{lane} .bar[data-tip$='{from}']")
    always(() => is_true_or_closed(tab, bar), () => wait(600ms))
    expect clock(tab) != "Tuesday 10 November 09:00" or not tab.is_checked(second_press)
  }
}

test "a tooltip that's still true stays open during play" {
  (target, tip) = each(
    (css("{lane_of("County Atlas")} .is-damp"), "Added by the damp · 22 h from Tue 10, 15:00"),
    ("Go to the end", "Go to the end"),
  )
  tab = open_tab("/")
  tab.click("Play")
  tab.hover(target)
  wait(500ms)
  always(() => tooltip(tab) == tip, () => wait(1s))
}

// A click is lost if its bar is drawn afresh, which would be an easy way to close a tooltip.
test "a slow click on a growing bar still goes to its moment" {
  tab = open_tab("/")
  tab.resize(1280, 1300)
  tab.click("Play")
  tab.point_at(css(last_red_bar), 1.0, 5.0)
  tab.pointer_down()
  wait(500ms)
  tab.pointer_up()
  expect clock(tab) == "Friday 13 November 08:00" and tab.is_visible("Play")
}

test "the keyboard's focus opens a button's tooltip" {
  tab = open_tab("/")
  tab.press_in("Moment", "tab")
  wait(1s)
  expect tooltip(tab) == "Go to the start"
}
