// The invented order book and weather. Lengths are in quarters of an hour unless they say `hour`.
// They tell the future, so nothing here is `pub`, and no view can read them.
import ../calendar { Quarters, Time, hour, november }
import ../changes { Changes }
import ../craft { JobNumber, Step, Ticket }

internal data Order {
  number: JobNumber,
  title: Text,
  arrives: Time,
  due: Time,
  description: Text,
  steps: List<Step>,
}

internal const damp_from: Time = november(9, 11)
internal const damp_until: Time = november(11, 15)

internal const all: List<Order> = [
  Order {
    number: 101,
    title: "Parish Registers",
    arrives: november(2, 8),
    due: november(6, 17),
    description: "Four folios in buckram, for St Cuthbert’s",
    steps: [mend(12), sew(23), glue(7), back(13), make_case(11), case_folios(11), letter(9)],
  },
  Order {
    number: 102,
    title: "Lichen Thesis",
    arrives: november(2, 8),
    due: november(6, 12),
    description: "Five copies in blue cloth, for Mr Achterberg",
    steps: [sew(11), glue(4), back(8), make_case(11), case_in(11), letter(8)],
  },
  Order {
    number: 103,
    title: "Harbour Logs",
    arrives: november(2, 8),
    due: november(6, 12),
    description: "Three ledgers in green cloth, for the harbour office",
    steps: [sew(23), glue(4), back(10), make_case(11), case_in(6), letter(8)],
  },
  Order {
    number: 104,
    title: "Family Bible",
    arrives: november(2, 12),
    due: november(10, 12),
    description: "Resewn in full calf, for Mrs Okonedo",
    steps: [mend(29), sew(18), glue(4), back(10), cover(18), letter(13)],
  },
  Order {
    number: 105,
    title: "Choir Hymnals",
    arrives: november(2, 13),
    due: november(11, 12),
    description: "Twelve resewn in red cloth, for the choral society",
    steps: [sew(46), glue(8), back(19), make_case(24), case_in(10)],
  },
  Order {
    number: 106,
    title: "Wedding Album",
    arrives: november(4, 9),
    due: november(10, 17),
    description: "One in grey linen, for the Lindqvists",
    steps: [sew(16), glue(3), back(8), make_case(10), case_in(6), letter(6)],
  },
  Order {
    number: 107,
    title: "County Atlas",
    arrives: november(4, 10),
    due: november(10, 12),
    description: "One folio in half leather, for the record office",
    steps: [mend(26), sew(27), glue(4), back(8), cover(12), letter(8)],
  },
  Order {
    number: 108,
    title: "Law Reports",
    arrives: november(5, 10),
    due: november(13, 9),
    description: "Six volumes in buckram, for Pell & Varley",
    steps: [sew(40), glue(6), back(14), make_case(19), case_in(13), letter(12)],
  },
  Order {
    number: 109,
    title: "Tide Poems",
    arrives: november(6, 10),
    due: november(12, 17),
    description: "Two hundred pamphlets, for Saltmarsh Press",
    steps: [sew(93)],
  },
  Order {
    number: 110,
    title: "Kitchen Notebook",
    arrives: november(9, 9),
    due: november(13, 10),
    description: "Mended and recased, for Mr Baptiste",
    steps: [mend(17), sew(10), make_case(7), case_in(5)],
  },
  Order {
    number: 111,
    title: "Council Minutes",
    arrives: november(9, 15),
    due: november(17, 17),
    description: "Three folios in black cloth, for the town clerk",
    steps: [mend(13), sew(36), glue(6), back(10), make_case(15), case_folios(8), letter(9)],
  },
  Order {
    number: 112,
    title: "Field Sketchbooks",
    arrives: november(10, 15),
    due: november(17, 12),
    description: "Ten in canvas, for the art school",
    steps: [sew(51), glue(10), make_case(23), case_in(13)],
  },
  Order {
    number: 113,
    title: "Bee Journals",
    arrives: november(11, 14),
    due: november(19, 17),
    description: "Eight years in brown cloth, for the beekeepers",
    steps: [mend(14), sew(48), glue(10), back(13), make_case(20), case_in(10)],
  },
  Order {
    number: 114,
    title: "Visitors’ Book",
    arrives: november(12, 11),
    due: november(19, 12),
    description: "One in quarter cloth, for the lifeboat station",
    steps: [sew(17), glue(4), back(6), make_case(9), case_in(6)],
  },
]

internal fn Order.ticket(self, changes: Changes) -> Ticket {
  steps = if changes.second_press { @steps.map(with_second_press) } else { @steps }
  Ticket { number: @number, title: @title, description: @description, due: @due, steps }
}

// A step's presses are tried in order, and the second nipping press comes straight after the first.
fn with_second_press(step: Step) -> Step {
  var presses = step.presses
  if presses.find(:nipping) is some(place) { presses.insert(place + 1, :second_nipping) }
  Step { ..step, presses }
}

fn mend(handwork: Quarters) -> Step { Step { task: :mend, handwork } }

fn sew(handwork: Quarters) -> Step { Step { task: :sew, handwork } }

fn glue(handwork: Quarters) -> Step {
  Step { task: :glue, handwork, drying: 2 * hour, presses: [:lying] }
}

fn back(handwork: Quarters) -> Step { Step { task: :back, handwork, drying: 4 * hour } }

fn make_case(handwork: Quarters) -> Step { Step { task: :make_case, handwork, drying: hour } }

fn case_in(handwork: Quarters) -> Step {
  Step { task: :case_in, handwork, drying: 18 * hour, presses: [:nipping, :standing] }
}

// A folio is too large for the nipping press.
fn case_folios(handwork: Quarters) -> Step {
  Step { task: :case_in, handwork, drying: 20 * hour, presses: [:standing] }
}

fn cover(handwork: Quarters) -> Step {
  Step { task: :cover, handwork, drying: 22 * hour, presses: [:standing] }
}

fn letter(handwork: Quarters) -> Step { Step { task: :letter, handwork } }
