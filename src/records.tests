test "a weight follows the last 20 results" {
  var record = Record {}
  record.add(true)
  expect record.weight() == 105
  record.add(false)
  expect record.weight() == 90

  for _ in 0..19 { record.add(true) }
  expect record.weight() == 180
  record.add(true)
  expect record.weight() == 200
}
