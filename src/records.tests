test "a weight follows the last 20 results" {
  var record = Record {}
  record.add(true)
  expect record.weight() == 105
  record.add(false)
  expect record.weight() == 90

  for _ in 0..19 { record.add(true) }
  expect record.weight() == 180
  record.add(true)
  expect record.weight() == 200
}

test "a weight stops at 0, and the wrong answers below that still have to be made up" {
  var record = Record {}
  for _ in 0..8 { record.add(false) }
  for _ in 0..4 { record.add(true) }
  expect record.weight() == 0
  record.add(true)
  expect record.weight() == 5
}
