// Hours as whole shares of the stay. Rounding each to the nearest would often make 99% or 101%, and
// an account has to add up.
import ./calendar { Quarters }
import ./hours { Activity, Hours, Split }

pub type Percent = distinct Int
pub type Shares = Split<Percent>

// The same account, scaled to a stay of 100. With no stay yet, every line is 0.
pub fn of(counted: Hours) -> Shares {
  require Activity.all.all(heading => counted.spent_on(heading) >= 0)
  claim if counted.total() == 0 { result == Shares {} } else { result.total() == 100 }
  claim if counted.total() > 0 { are_near(result, counted, counted.total()) }

  stay = counted.total()
  if stay == 0 { return Shares {} }

  // Subtotals go first, since a sum of rounded lines could be a point or more out.
  heads = divide(100, [counted.handwork, counted.drying(), counted.delay()], stay)
  drying = divide(heads[1], [counted.usual_drying, counted.damp], stay)
  delay = divide(heads[2], [counted.avoidable(), counted.shut], stay)
  avoidable = divide(delay[0], [counted.dry_book, counted.full_press, counted.no_binder], stay)
  Shares {
    handwork: heads[0],
    usual_drying: drying[0],
    damp: drying[1],
    dry_book: avoidable[0],
    full_press: avoidable[1],
    no_binder: avoidable[2],
    shut: delay[1],
  }
}

// Every line and every subtotal is less than one point from its exact share of this stay.
pub spec fn are_near(shown: Shares, counted: Hours, stay: Quarters) -> Bool {
  is_near(shown.drying(), counted.drying(), stay)
    and is_near(shown.avoidable(), counted.avoidable(), stay)
    and is_near(shown.delay(), counted.delay(), stay)
    and every line: Activity { is_near(shown.spent_on(line), counted.spent_on(line), stay) }
}

spec fn is_near(points: Percent, length: Quarters, stay: Quarters) -> Bool {
  -stay < Int(points) * stay - 100 * length < stay
}

// Rounding never blames a line that has no hours, or puts a share out of range.
pub proof fn no_share_comes_from_nothing(counted: Hours, heading: Activity) {
  require every each: Activity { counted.spent_on(each) >= 0 }
  claim 0 <= of(counted).spent_on(heading) <= 100
  claim if counted.spent_on(heading) == 0 { of(counted).spent_on(heading) == 0 }
}

// Divides a subtotal's points among its lines. Each is rounded down, and the spare points go to
// those that lost most by it, or in a tie to the earlier.
fn divide(points: Percent, lines: [Quarters], stay: Quarters) -> List<Percent> {
  proved require lines.size is 2 | 3 and stay > 0 and every line in lines { line >= 0 }
  proved require is_near(points, lines.sum(), stay)
  claim result.size == lines.size and result.sum() == points
  claim every i, line in lines { is_near(result[i], line, stay) }

  rounded_down = lines.map(line => 100 * line / stay)
  lost = lines.map(line => 100 * line % stay)
  spare = Int(points) - rounded_down.sum()
  List.filled_by(lines.size, i => {
    ahead = lost[..i].count(other => other >= lost[i]) + lost[i..].count(other => other > lost[i])
    Percent(if ahead < spare { rounded_down[i] + 1 } else { rounded_down[i] })
  })
}
