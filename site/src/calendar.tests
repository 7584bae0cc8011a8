test "the shop is open from eight to five on weekdays" {
  expect not is_open(november(2, 7, minutes: 45))
  expect is_open(november(2, 8))
  expect is_open(november(6, 16, minutes: 45))
  expect not is_open(november(6, 17))
  expect not is_open(november(7, 12)) and not is_open(november(8, 12))
  expect is_open(november(9, 8))
}

test "times are written as the shop writes them" {
  expect date_text(start) == "Monday 2 November"
  expect time_text(end) == "Fri 13, 17:00"
  expect time_text(november(8, 0, minutes: 45)) == "Sun 8, 00:45"
}

test "hours are written exactly, in quarters" {
  expect [0, 1, 4, 6, 403].map(hours_text) == ["0 h", "¼ h", "1 h", "1½ h", "100¾ h"]
}
