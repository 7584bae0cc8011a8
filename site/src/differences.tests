import ./changes { Changes, as_it_happened }
import ./invention/fortnight
import ./replay
import ./samples { combinations }

test verdict {
  none, none, 10 => :too_soon_to_say
  9, 4, 10       => :gained(5)
  4, 9, 10       => :gained(-5)
  4, 4, 10       => :gained(0)
  none, 7, 10    => :sooner_by_at_least(3)
  none, 10, 10   => :sooner_by_at_least(0)
  7, none, 10    => :later_by_at_least(3)
}

fn shop_at(now: Time, changes: Changes) -> Shop {
  replay.at(fortnight.entries(changes), now, changes).shop
}

// A job's hours stop when it leaves, so the last moment stands for all the earlier ones.
test "in every combination, a change alters only the waiting" {
  actual = shop_at(calendar.end, as_it_happened)
  changed = shop_at(calendar.end, combinations[each(0..combinations.size)])
  var compared = 0
  for subject in changed.jobs {
    both = pair(actual, subject)
    :gained(gain) = both.verdict(calendar.end) else continue
    work = both.compared().filter(row => row.measure is :line(:spent_on(:handwork | :usual_drying)))
    headings = both.compared().filter(row => row.measure is :line(:spent_on(_)))
    expect work.map(row => row.difference()) == [0, 0]
    expect headings.sum(row => row.difference()) == -gain
    compared += 1
  }

  expect compared >= 7
}

test "the shop's outcomes count an overdue job up to the clock" {
  now = calendar.november(13, 11)
  lines = of_shop(shop_at(now, as_it_happened), shop_at(now, Changes { empty_first: true }))
  expect lines[..3].map(line => (line.actual, line.changed))
    == [(7, 9), (5, 3), (118 * 4, 118 * 4 + 2)]
}
