// Where each moment falls along the ruler. The shop is shut for two thirds of the fortnight, so
// those hours are drawn narrower, to leave room for the working day.
import ./calendar { Time }

const open_width = 6
const shut_width = 1

const positions: List<Int> = measure()
pub const width = position(calendar.end)

fn measure() -> List<Int> {
  var measured: List<Int> = [0], total = 0
  for time in calendar.start..calendar.end {
    total += quarter_width(time)
    measured.push(total)
  }

  measured
}

pub fn quarter_width(time: Time) -> Int {
  if calendar.is_open(time) { open_width } else { shut_width }
}

pub fn position(time: Time) -> Int { positions[time - calendar.start] }

// The moment that's nearest to a position, even one that's off the end of the ruler.
pub fn time_at(wanted: Int) -> Time {
  var time = calendar.start
  while time < calendar.end and wanted > position(time) + quarter_width(time) / 2 { time += 1 }
  time
}

pub fn percent(time: Time) -> F64 { F64(position(time)) * 100.0 / F64(width) }
