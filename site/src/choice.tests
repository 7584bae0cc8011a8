// What choosing a job does, and where its sheet's buttons go, whatever has been done since.
import random
import test_tabs { BrowserTab, css, open_tab, wait }
import ./archive { Archive }
import ./browsing {
  choose_in_comparison, choose_in_timeline, choose_late, clock, open_at, scrub, scrub_to,
}
import ./calendar { Time, november, time_text }
import ./changes { Changes }
import ./replay { Entry }
import ./samples { sewing, ticket }

with test_tabs

test "a job that isn't late opens its sheet, and the moment stays" {
  tab = open_tab("/")
  choose_in_timeline(tab, "Tide Poems")
  expect clock(tab) == "Friday 13 November 11:00"
  expect tab.texts(css(".label h3, .label strong, .total dd"))
    == ["Tide Poems", "Left on time", "102¼ h"]
  expect tab.count(css(".obstacle, .bookmarks")) == 0
}

test "choosing while it plays stops the replay at the stuck moment" {
  tab = open_tab("/")
  tab.click("Play")
  wait(500ms)
  choose_late(tab, "County Atlas")
  wait(2s)
  expect clock(tab) == "Monday 9 November 08:00"
}

test "one job's moments aren't offered on the next job's sheet" {
  tab = open_tab("/")
  choose_in_timeline(tab, "Wedding Album")
  expect tab.is_visible("When it got stuck")
  choose_in_timeline(tab, "Parish Registers")
  expect not tab.is_visible("When it got stuck")
}

test "a job that was chosen early got stuck where its sheet now says" {
  tab = open_at(10, 13)
  tab.click("Tomas mends and letters")
  choose_late(tab, "County Atlas")
  expect clock(tab) == "Wednesday 4 November 10:00"
  tab.click("Go to the end")
  for _ in 0..2 {
    tab.click("When it got stuck")
    expect clock(tab) == "Monday 9 November 15:30"
    expect tab.texts(css(".obstacle li")) == ["Family Bible was going into the standing press."]
  }

  tab.click("When you chose it")
  expect clock(tab) == "Tuesday 10 November 13:00"
}

test "a job that was chosen at the end got stuck where its sheet says at an earlier moment" {
  tab = open_at(13, 17)
  tab.click("Tomas mends and letters")
  choose_late(tab, "County Atlas")
  expect clock(tab) == "Monday 9 November 15:30"
  scrub(tab, 10, 13)
  expect tab.has_text(css(".obstacle"), "Got stuck Wed 4, 10:00")
  tab.click("When it got stuck")
  expect clock(tab) == "Wednesday 4 November 10:00"
}

test "the button follows the sheet in another shop too" {
  tab = open_at(11, 12)
  tab.click("A second nipping press")
  tab.click("A dehumidifier")
  choose_late(tab, "Wedding Album")
  expect clock(tab) == "Thursday 5 November 08:00"
  tab.click("Go to the end")
  tab.click("When it got stuck")
  expect clock(tab) == "Tuesday 10 November 15:00"
  expect tab.texts(css(".obstacle li")) == ["Ruth was sewing Council Minutes."]
}

test "while a job isn't late, the button goes where it last went" {
  tab = open_tab("/")
  tab.click("Tomas mends and letters")
  tab.click("Go to the end")
  choose_late(tab, "County Atlas")
  for (date, hours, expected) in [
    (9, 12, "Monday 9 November 15:30"),
    (10, 13, "Wednesday 4 November 10:00"),
    (9, 12, "Wednesday 4 November 10:00"),
  ] {
    scrub(tab, date, hours)
    tab.click("When it got stuck")
    expect clock(tab) == expected
  }
}

test "before its job came in, a sheet has only the way back" {
  tab = open_tab("/")
  choose_late(tab, "Kitchen Notebook")
  tab.click("Go to the start")
  expect tab.is_visible("This job hasn’t come in yet.") and tab.is_visible("Back to the late jobs")
  expect not tab.is_visible("When it got stuck") and not tab.is_visible("When you chose it")
  scrub(tab, 10, 9)
  expect tab.is_visible("When you chose it")
  tab.click("When it got stuck")
  expect clock(tab) == "Wednesday 11 November 13:00"
}

test "choosing the job on show again, while it isn't late, goes back to where it got stuck" {
  tab = open_tab("/")
  choose_late(tab, "Wedding Album")
  scrub(tab, 6, 12)
  choose_in_timeline(tab, "Wedding Album")
  expect clock(tab) == "Thursday 5 November 08:00"
  tab.click("When you chose it")
  expect clock(tab) == "Friday 13 November 11:00"
}

test "choosing a late job twice keeps the way back" {
  tab = open_tab("/")
  scrub(tab, 12, 12)
  choose_in_timeline(tab, "Wedding Album")
  choose_in_timeline(tab, "Wedding Album")
  expect clock(tab) == "Thursday 5 November 08:00"
  tab.click("Back to the late jobs")
  expect clock(tab) == "Thursday 12 November 12:00"
}

test "a look at the job in the way keeps the way back" {
  tab = open_tab("/")
  choose_late(tab, "Choir Hymnals")
  choose_in_timeline(tab, "Wedding Album")
  expect clock(tab) == "Monday 9 November 15:45" and tab.count(css(".bookmarks")) == 0
  tab.click("Back to the late jobs")
  expect clock(tab) == "Friday 13 November 11:00" and tab.count(css(".late-job")) == 5
  choose_in_timeline(tab, "Tide Poems")
  expect tab.texts(css(".label h3")) == ["Tide Poems"]
    and not tab.is_visible("Back to the late jobs")
}

test "a second late job has its own buttons, and the first one's way back" {
  tab = open_tab("/")
  choose_late(tab, "Choir Hymnals")
  scrub(tab, 12, 10)
  choose_in_timeline(tab, "County Atlas")
  expect clock(tab) == "Monday 9 November 08:00"
  tab.click("When you chose it")
  expect clock(tab) == "Thursday 12 November 10:00"
  tab.click("Back to the late jobs")
  expect clock(tab) == "Friday 13 November 11:00"
}

test "Escape forgets the way back" {
  tab = open_tab("/")
  choose_late(tab, "Law Reports")
  tab.press("escape")
  expect clock(tab) == "Monday 9 November 15:00" and tab.is_visible("No job is late yet.")
  scrub(tab, 12, 10)
  choose_late(tab, "Wedding Album")
  tab.click("Back to the late jobs")
  expect clock(tab) == "Thursday 12 November 10:00"
  expect tab.texts(css(".late-job cite")) == ["Wedding Album", "County Atlas", "Choir Hymnals"]
}

test "a switch leaves a sheet on its job without its two buttons, and can be undone" {
  tab = open_tab("/")
  choose_late(tab, "Wedding Album")
  tab.click("As it happened")
  expect tab.count(css(".bookmarks button")) == 2
  figures = css(".transport, .floor, .margin section > :not(.bookmarks), .panel")
  before = tab.texts(figures)

  tab.click("Empty presses first")
  expect clock(tab) == "Thursday 5 November 08:00" and tab.texts(figures) != before
  expect tab.texts(css(".label h3")) == ["Wedding Album"] and tab.count(css(".bookmarks")) == 0

  tab.click("As it happened")
  expect tab.texts(figures) == before and tab.count(css(".bookmarks")) == 0
  tab.click("Back to the late jobs")
  expect clock(tab) == "Friday 13 November 11:00"
}

test "choosing the job again doesn't bring back the other fortnight's buttons" {
  tab = open_tab("/")
  choose_late(tab, "County Atlas")
  tab.click("A dehumidifier")
  choose_in_comparison(tab, "County Atlas")
  expect tab.count(css(".bookmarks")) == 0
  tab.click("Go to the end")
  choose_in_comparison(tab, "County Atlas")
  expect tab.count(css(".bookmarks button")) == 2
  tab.click("As it happened")
  expect tab.count(css(".bookmarks")) == 0
}

// Atlas waits two hours for a binder from 08:00, and then for good from 11:00. It's due at 12:00,
// before the second wait is the longer. Bible does the same an hour later. Cookbook is never late.
data OvertakenWaits {}

OvertakenWaits is Archive {
  fn entries(self, changes: Changes) -> List<Entry> {
    [
      Entry { at: monday(8), event: :booked(ticket(1, [sewing, sewing], due: monday(12))) },
      Entry { at: monday(8), event: :booked(ticket(3, [sewing])) },
      Entry { at: monday(9), event: :booked(ticket(2, [sewing, sewing], due: monday(13))) },
      Entry { at: monday(10), event: :began(1, :ivy, none) },
      Entry { at: monday(11), event: :finished(1) },
      Entry { at: monday(11), event: :began(2, :ivy, none) },
      Entry { at: monday(12), event: :finished(2) },
    ]
  }
}

fn monday(hours: Int) -> Time { november(2, hours) }

table Book | title: Str {
  atlas    | "Atlas"
  bible    | "Bible"
  cookbook | "Cookbook"
}

fn is_booked(book: Book, now: Time) -> Bool { book != :bible or now >= monday(9) }

// Worked out by hand from the log above.
fn got_stuck(book: Book, now: Time) -> Time? {
  match book {
    :atlas if now > monday(12) => if now > monday(13) { monday(11) } else { monday(8) }
    :bible if now > monday(13) => if now > monday(14) { monday(12) } else { monday(9) }
    else => none
  }
}

type Click = choose(Book) | when_stuck | when_chosen | go_back | switch | close

// The clicks that drop the buttons are the rarest, so that a sheet lasts a while.
const clicks: List<Click> = [
  :choose(:atlas), :choose(:atlas), :choose(:bible), :choose(:bible), :choose(:cookbook),
  :when_stuck, :when_stuck, :when_stuck, :when_stuck, :when_chosen, :when_chosen, :go_back, :switch,
  :close,
]

data Buttons { last_stuck: Time, chosen_at: Time }

// What the page should show, by README.md's rules.
data Model { now: Time, book: Book? = none, buttons: Buttons? = none, way_back: Time? = none }

fn Model.got_stuck(self) -> Time? { got_stuck(try @book, @now) }

// Makes the click on the page too, if its button should be there.
fn Model.click(edit self, tab: BrowserTab, click: Click) {
  match click {
    :choose(book) => {
      if not is_booked(book, @now) { return }
      tab.click(css(".panel button cite", text: book.title))
      if @book != book { @buttons = none }
      @book = book
      if @got_stuck() is some(time) {
        @buttons = Buttons { last_stuck: time, chosen_at: @now }
        if @way_back is none { @way_back = @now }
      }

      @now = @buttons?.last_stuck else @now
    }
    :when_stuck => if @shown_buttons() is some(buttons) {
      tab.click("When it got stuck")
      @now = @got_stuck() else buttons.last_stuck
      @buttons = Buttons { ..buttons, last_stuck: @now }
    }
    :when_chosen => if @shown_buttons() is some(buttons) {
      tab.click("When you chose it")
      @now = buttons.chosen_at
    }
    :go_back => if @way_back is some(time) {
      tab.click("Back to the late jobs")
      self = Model { now: time }
    }
    :switch => {
      tab.click("A dehumidifier")
      @buttons = none
    }
    :close => if @book is not none {
      tab.click("Close the sheet")
      self = Model { now: @now }
    }
  }
}

fn Model.shown_buttons(self) -> Buttons? {
  if is_booked(try @book, @now) { @buttons } else { none }
}

fn Model.expect_on(self, tab: BrowserTab) {
  expect tab.attribute("Moment", "aria-valuetext") == time_text(@now)
  expect tab.texts(css(".obstacle strong", showing: "Got stuck"))
    == if @got_stuck() is some(time) {
      ["Got stuck {time_text(time)}, waiting for sewing"]
    } else {
      []
    }

  expect tab.is_visible("Back to the late jobs") == (@way_back is not none)

  // A button looks pressed just when it would go nowhere.
  buttons = @shown_buttons()
  expect tab.count(css(".bookmarks button")) == if buttons is none { 0 } else { 2 }
  if buttons is some(shown) {
    expect tab.attribute("When it got stuck", "aria-pressed")
      == "{@now == (@got_stuck() else shown.last_stuck)}"
    expect tab.attribute("When you chose it", "aria-pressed") == "{@now == shown.chosen_at}"
  }
}

// Opening a page is slow, so these are a few long walks in place of many short ones.
test "after any clicks, a sheet's buttons go where they should" with Archive = OvertakenWaits {} {
  set_time_limit(120s)
  var rng = random.new(each(0..4))
  tab = open_at(2, 13)
  var model = Model { now: monday(13) }
  for _ in 0..150 {
    if rng.below(3) > 0 {
      model.now = monday([8, 10, 13, 14, 15][rng.below(5)])
      scrub_to(tab, model.now)
      model.expect_on(tab)
    }

    model.click(tab, clicks[rng.below(clicks.size)])
    model.expect_on(tab)
  }
}
