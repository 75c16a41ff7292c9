const start = Moment.from_seconds(1_800_000_000)  // This is on a quarter of an hour.

test "an allowance can be used to the last point, which comes back after 24 hours" {
  var exposure = Exposure()
  exposure.charge(6, 10, start)
  expect exposure.has_room(4, 10, start) and not exposure.has_room(5, 10, start)
  expect exposure.spent(start + 24h - 1ms) == 6
  expect exposure.spent(start + 24h) == 0
}

test "points come back at most a quarter of an hour late" {
  var exposure = Exposure()
  exposure.charge(6, 10, start + 1ms)
  expect exposure.spent(start + 24h + 1ms) == 6
  expect exposure.spent(start + 24h + 15m) == 0
}

test "setting the clock back frees nothing" {
  var exposure = Exposure()
  exposure.charge(6, 10, start)
  exposure.charge(4, 10, start - 48h)
  expect not exposure.has_room(1, 10, start - 48h)
  expect exposure.spent(start) == 6
}

test "someone who works all week has a short list" {
  var exposure = Exposure()
  for minute in 0..7 * 24 * 60 { exposure.charge(1, 2_000, start + 1m * minute) }
  expect exposure.charges.size <= 97
}

data Attempt { minutes_later: Minutes, cost: Cost }
type Minutes = Int where 0 <= it <= 900
type Cost = Int where 0 <= it <= 12

test "no 24 hours hold more than the allowance, and older cases block nothing" (
  attempts: List<Attempt>,
) {
  var exposure = Exposure(), now = start, handed = List<(Moment, Int)>()
  for attempt in attempts {
    now += 1m * attempt.minutes_later
    if exposure.has_room(attempt.cost, 20, now) {
      exposure.charge(attempt.cost, 20, now)
      handed.push((now, attempt.cost))
      expect handed.sum(((time, cost)) => if now - time < 24h { cost } else { 0 }) <= 20
    } else {
      recent = handed.sum(((time, cost)) => if now - time < 24h + 15m { cost } else { 0 })
      expect recent + attempt.cost > 20
    }
  }
}
