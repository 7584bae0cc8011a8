// How paste and glue dry. They go on drying while the shop is shut, and at half speed in damp air.
import ./calendar { Quarters }

// Moisture is counted in the amount that damp air takes away in a quarter of an hour.
pub table Air | takes_away: Int {
  fair        | 2
  damp        | 1
}

// `usual` is how long this paste takes in fair air, and `elapsed` is how long it has had.
pub data Paste { usual: Quarters, elapsed: Quarters, moisture: Int }
  where usual > 0 and moisture > 0

// Returns none if there's nothing to dry.
pub fn fresh(usual: Quarters) -> Paste? {
  claim (result is none) == (usual <= 0)
  claim if result is some(paste) { paste.time_left(:fair) == usual }
  claim if result is some(paste) { paste.time_left(:damp) == 2 * usual }
  claim if result is some(paste) { paste.usual == usual and paste.elapsed == 0 }

  if usual <= 0 { return none }
  Paste { usual, elapsed: 0, moisture: usual * Air.fair.takes_away }
}

// The drying that remains if the air stays as it is. Nobody in the shop knows tomorrow's weather.
pub fn Paste.time_left(self, air: Air) -> Quarters {
  claim result > 0

  @moisture.ceil_div(air.takes_away)
}

// Returns none once the paste is dry.
pub fn Paste.after_a_quarter(self, air: Air) -> Paste? {
  // While the air holds, the forecast counts down exactly, and the paste is dry when it runs out.
  claim (result is none) == (@time_left(air) == 1)
  claim if result is some(later) { later.time_left(air) == @time_left(air) - 1 }

  // If the air then turns, no drying is lost or gained: a fair quarter does the work of two damp
  // ones.
  claim if result is some(later) {
    later.time_left(:damp) == @time_left(:damp) - if air == :fair { 2 } else { 1 }
  }

  claim if result is some(later) { later.usual == @usual and later.elapsed == @elapsed + 1 }

  if @moisture <= air.takes_away { return none }
  Paste { usual: @usual, elapsed: @elapsed + 1, moisture: @moisture - air.takes_away }
}

// Whether this paste would already be dry, but for the damp.
pub fn Paste.is_stretched(self) -> Bool { @elapsed >= @usual }

pub fn Paste.percent_dry(self) -> Int {
  100 - (100 * @moisture).ceil_div(@usual * Air.fair.takes_away)
}
