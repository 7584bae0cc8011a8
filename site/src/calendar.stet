// The shop keeps its time in quarters of an hour, so every figure is exact and none is rounded.

// A length of time.
pub type Quarters = Int

// A moment, in quarters since the midnight that began Monday 2 November.
pub type Time = Int

pub const hour: Quarters = 4
pub const day: Quarters = 24 * hour

const opening: Quarters = 8 * hour
const closing: Quarters = 17 * hour
const first_date = 2

const weekdays: List<Text> = [
  "Monday", "Tuesday", "Wednesday", "Thursday", "Friday", "Saturday", "Sunday",
]

// The fortnight runs from opening on the first Monday to closing on the second Friday.
pub const start: Time = november(2, 8)
pub const end: Time = november(13, 17)

pub const working_day: Quarters = closing - opening
pub const openings: List<Time> = List.filled_by(14, days => start + days * day).filter(is_open)

pub fn november(date: Int, hours: Int, minutes: Int = 0) -> Time {
  (date - first_date) * day + hours * hour + minutes / 15
}

// Whether the shop is open for the quarter that begins at this time.
pub fn is_open(time: Time) -> Bool {
  day_of_week(time) < 5 and opening <= time_of_day(time) < closing
}

fn time_of_day(time: Time) -> Quarters { time.floor_mod(day) }

fn day_of_week(time: Time) -> Int { time.floor_div(day).floor_mod(7) }

pub fn date(time: Time) -> Int { first_date + time.floor_div(day) }

pub fn short_weekday(time: Time) -> Text { weekdays[day_of_week(time)].first_bytes(3) }

pub fn date_text(time: Time) -> Text { "{weekdays[day_of_week(time)]} {date(time)} November" }

pub fn clock_text(time: Time) -> Text {
  quarters = time_of_day(time)
  "{(quarters / hour).zero_pad(2)}:{(quarters % hour * 15).zero_pad(2)}"
}

pub fn time_text(time: Time) -> Text { "{short_weekday(time)} {date(time)}, {clock_text(time)}" }

pub fn hours_text(length: Quarters) -> Text {
  require length >= 0

  fraction = ["", "¼", "½", "¾"][length % hour]
  if 0 < length < hour { "{fraction} h" } else { "{length / hour}{fraction} h" }
}
