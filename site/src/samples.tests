// Small jobs for the tests of the rules.
import ./calendar { Quarters, Time, november }
import ./changes { Change, Changes }
import ./craft { JobNumber, Step, Ticket }
import ./replay { Entry }

// The first is the shop as it happened.
pub const combinations: List<Changes> = List.filled_by(1 << Change.all.size, bits => {
  var changes = Changes {}
  for i, change in Change.all { changes.is_on(change) = (bits >> i) % 2 == 1 }
  changes
})

// This changes the most, while leaving a damp spell to count and to keep quiet about.
pub const all_but_the_air = Changes { empty_first: true, second_press: true, tomas_mends: true }

pub const sewing = Step { task: :sew, handwork: 4 }

pub fn gluing(drying: Quarters) -> Step {
  Step { task: :glue, handwork: 4, drying, presses: [:lying] }
}

pub fn casing_in(drying: Quarters) -> Step {
  Step { task: :case_in, handwork: 4, drying, presses: [:nipping, :standing] }
}

// Jobs 1, 2 and 3 are Atlas, Bible and Cookbook.
pub fn ticket(number: JobNumber, steps: [Step], due: Time = november(13, 17)) -> Ticket {
  Ticket { number, title: ["Atlas", "Bible", "Cookbook"][number - 1], description: "", due, steps }
}

// Atlas is glued by 09:00 on Monday and dry by 11:00, but isn't out of the lying press until 09:00
// on Tuesday. Bible waits an hour for Ruth to mend it, and from 10:00 waits for that press.
pub fn blocked_press() -> List<Entry> {
  mending = Step { task: :mend, handwork: 4 }
  [
    Entry { at: november(2, 8), event: :booked(ticket(1, [gluing(8)])) },
    Entry {
      at: november(2, 8),
      event: :booked(ticket(2, [mending, gluing(8)], due: november(3, 8))),
    },
    Entry { at: november(2, 8), event: :booked(ticket(3, [sewing])) },
    Entry { at: november(2, 8), event: :began(1, :ivy, :lying) },
    Entry { at: november(2, 8), event: :began(3, :ruth, none) },
    Entry { at: november(2, 9), event: :finished(1) },
    Entry { at: november(2, 9), event: :finished(3) },
    Entry { at: november(2, 9), event: :began(2, :ruth, none) },
    Entry { at: november(2, 10), event: :finished(2) },
    Entry { at: november(3, 8, minutes: 45), event: :began_emptying(1, :tomas) },
    Entry { at: november(3, 9), event: :finished(1) },
    Entry { at: november(3, 9), event: :began(2, :tomas, :lying) },
    Entry { at: november(3, 10), event: :finished(2) },
    Entry { at: november(3, 11), event: :air_turned(:damp) },
  ]
}

// From 09:00 on Monday, Atlas has 4 hours to dry in the nipping press, and Bible 3 on the rack. The
// air is damp from 10:00 until 11:15, and all the while Cookbook is going into the lying press.
pub fn turning_air() -> List<Entry> {
  backing = Step { task: :back, handwork: 4, drying: 12 }
  [
    Entry { at: november(2, 8), event: :booked(ticket(1, [casing_in(16)])) },
    Entry { at: november(2, 8), event: :booked(ticket(2, [backing])) },
    Entry { at: november(2, 8), event: :booked(ticket(3, [gluing(8)])) },
    Entry { at: november(2, 8), event: :began(1, :tomas, :nipping) },
    Entry { at: november(2, 8), event: :began(2, :ruth, none) },
    Entry { at: november(2, 8), event: :began(3, :ivy, :lying) },
    Entry { at: november(2, 9), event: :finished(1) },
    Entry { at: november(2, 9), event: :finished(2) },
    Entry { at: november(2, 10), event: :air_turned(:damp) },
    Entry { at: november(2, 11, minutes: 15), event: :air_turned(:fair) },
    Entry { at: november(2, 12), event: :finished(3) },
  ]
}
