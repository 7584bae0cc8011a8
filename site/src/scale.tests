test "every moment has a place of its own on the ruler" {
  for time in calendar.start..=calendar.end { expect time_at(position(time)) == time }
}

test "a place between two moments, or off the ruler, goes to the nearest" {
  expect [-50, 2, 4].map(time_at) == [calendar.start, calendar.start, calendar.start + 1]
  expect time_at(width + 50) == calendar.end
}
