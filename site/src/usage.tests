import ./calendar { november }
import ./replay
import ./samples { blocked_press }

const used = replay.at(blocked_press(), november(3, 10)).usage

test "a press is loaded, dries its book and then holds it until it's emptied" {
  spans = used.of_press(:lying).spans
  expect spans.map(span => (span.state?.title else "", span.state?.phase, span.length())) == [
    ("Atlas", :going_in, 4), ("Atlas", :usual_drying, 8), ("Atlas", :dry, 88),
    ("Bible", :going_in, 4),
  ]
  expect used.of_press(:nipping).time_when(load => load is none) == 26 * 4
}

test "binders are busy for a share of the hours when the shop is open" {
  // That's 4¼ hours of work, out of 11 hours each.
  expect used.percent_busy() == 12
  expect Usage().percent_busy() is none
}
