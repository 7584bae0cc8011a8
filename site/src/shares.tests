fn account(lines: [u8]) -> Hours {
  var counted = Hours {}
  for i, heading in Activity.all { counted.spent_on(heading) = lines[i] }
  counted
}

fn lines_of<T: Number>(split: Split<T>) -> List<T> {
  Activity.all.map(heading => split.spent_on(heading))
}

fn figures_of<T: Number>(split: Split<T>) -> List<T> {
  lines_of(split) + [split.drying(), split.avoidable(), split.delay()]
}

fn shares_of(lines: [u8]) -> List<Percent> { lines_of(of(account(lines))) }

test "no stay has no shares, and a single quarter has them all" {
  expect shares_of([0, 0, 0, 0, 0, 0, 0]) == [0, 0, 0, 0, 0, 0, 0]
  expect shares_of([0, 0, 0, 0, 0, 1, 0]) == [0, 0, 0, 0, 0, 100, 0]
}

test "spare points go to the lines that lost most by rounding down" {
  // 10.2, 40.4 and 49.4 would round to 99 in all, and 10.6, 40.8 and 48.6 to 101.
  expect shares_of([51, 202, 0, 0, 0, 0, 247]) == [10, 41, 0, 0, 0, 0, 49]
  expect shares_of([53, 204, 0, 0, 0, 0, 243]) == [11, 41, 0, 0, 0, 0, 48]
}

test "a tie goes to the line that's listed first, and never to one with no hours" {
  expect shares_of([1, 1, 0, 0, 0, 0, 1]) == [34, 33, 0, 0, 0, 0, 33]
  expect shares_of([0, 0, 0, 1, 1, 1, 0]) == [0, 0, 0, 34, 33, 33, 0]
  expect shares_of([0, 0, 1, 0, 0, 7, 0]) == [0, 0, 13, 0, 0, 87, 0]
}

// Each of the three is 1.6%, so rounding them all up would call 4.8% avoidable 6%.
test "a subtotal stays close, even if its lines would all round one way" {
  expect shares_of([26, 26, 26, 4, 4, 4, 160]) == [10, 11, 10, 2, 2, 1, 64]
}

test "shares add up, are within a point, and are the nearest if those add up" (lines: [u8; 7]) {
  counted = account(lines)
  stay = counted.total()
  if stay == 0 { return }

  shown = figures_of(of(counted)).map(share => Int(share))
  expect of(counted).total() == 100
  for i, length in figures_of(counted) { expect (shown[i] * stay - 100 * length).abs() < stay }

  nearest = figures_of(counted).map(length => (200 * length + stay) / (2 * stay))
  plain = account(nearest.map(share => u8(share)))
  if plain.total() == 100 and figures_of(plain) == nearest { expect shown == nearest }
}
