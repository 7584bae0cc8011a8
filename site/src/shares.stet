// Hours as whole shares of the stay. Rounding each to the nearest would often make 99% or 101%, and
// an account has to add up.
import ./calendar { Quarters }
import ./hours { Activity, Hours }

pub type Unit = hours | shares

pub fn Unit.amounts(self, counted: Hours) -> Hours {
  if self == :shares { of(counted) } else { counted }
}

// The same account, scaled to a stay of 100. With no stay yet, every line is 0.
pub fn of(counted: Hours) -> Hours {
  require Activity.all.all(heading => counted.spent_on(heading) >= 0)

  stay = counted.total()
  if stay == 0 { return Hours {} }

  // Subtotals go first, since a sum of rounded lines could be a point or more out.
  heads = divide(100, [counted.handwork, counted.drying(), counted.delay()], stay)
  drying = divide(heads[1], [counted.usual_drying, counted.damp], stay)
  delay = divide(heads[2], [counted.avoidable(), counted.shut], stay)
  avoidable = divide(delay[0], [counted.dry_book, counted.full_press, counted.no_binder], stay)
  Hours {
    handwork: heads[0],
    usual_drying: drying[0],
    damp: drying[1],
    dry_book: avoidable[0],
    full_press: avoidable[1],
    no_binder: avoidable[2],
    shut: delay[1],
  }
}

// Divides a subtotal's points among its lines. Each is rounded down, and the spare points go to
// those that lost most by it, or in a tie to the earlier.
fn divide(points: Int, lines: [Quarters], stay: Quarters) -> List<Int> {
  rounded_down = lines.map(line => 100 * line / stay)
  lost = lines.map(line => 100 * line % stay)
  spare = points - rounded_down.sum()
  List.filled_by(lines.size, i => {
    ahead = lost[..i].count(other => other >= lost[i]) + lost[i..].count(other => other > lost[i])
    if ahead < spare { rounded_down[i] + 1 } else { rounded_down[i] }
  })
}
