// Dries paste through some damp quarters and then fair ones. Returns how many quarters that took,
// and how many of them were put down to the damp.
fn dry(usual: Quarters, damp_quarters: Quarters) -> (Quarters, Quarters) {
  var wet = fresh(usual), taken = 0, stretched = 0
  while wet is some(paste) {
    if paste.is_stretched() { stretched += 1 }
    wet = paste.after_a_quarter(if taken < damp_quarters { :damp } else { :fair })
    taken += 1
  }

  (taken, stretched)
}

test "damp air stretches drying only for as long as it lasts" {
  expect dry(8, 0) == (8, 0)
  expect dry(8, 100) == (16, 8)
  expect dry(8, 4) == (10, 2)
  expect dry(8, 1) == (9, 1)
  expect dry(0, 4) == (0, 0)
}

test "all the time beyond the usual is put down to the damp" (usual: u8, damp_quarters: u8) {
  (taken, stretched) = dry(usual, damp_quarters)
  expect taken == Int(usual) + stretched
  expect stretched <= usual and stretched <= damp_quarters
}
