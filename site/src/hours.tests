fn track_of(quarters: [Activity]) -> Track<Activity> {
  var history = track.starting_at<Activity>(100)
  for activity in quarters { history.add_quarter(activity) }
  history
}

test "quarters that are alike join into one span" {
  spans = track_of([:handwork, :handwork, :usual_drying, :handwork]).spans
  expect spans.map(span => (span.from, span.until)) == [(100, 102), (102, 103), (103, 104)]
}

test "every quarter is counted under its own heading" (quarters: List<Activity>) {
  var counted = Hours {}
  add(edit counted, track_of(quarters))
  for activity in Activity.all {
    expect counted.spent_on(activity) == quarters.count(other => other == activity)
  }

  expect counted.drying() == quarters.count(activity => activity is :usual_drying | :damp)
  expect counted.avoidable() == track_of(quarters).time_when(activity => activity.is_avoidable())
  expect counted.total() == quarters.size
}
