fn opinions(keeps: [Weight], removes: [Weight]) -> List<Opinion> {
  keeps.map(weight => Opinion { reviewer: "a", verdict: :keep, weight })
    + removes.map(weight => Opinion { reviewer: "b", verdict: :remove, weight })
}

const easy = Category { cost: 0, percent: 60, weight: 150, panel: 3 }
const hard = Category { cost: 5, percent: 75, weight: 300, panel: 4 }

test "an easy case needs one trusted reviewer, or two newcomers" {
  expect route(opinions([], [150]), 0, easy) == :close(:remove)
  expect route(opinions([], [149]), 0, easy) == :ask_another
  expect route(opinions([100, 100], []), 0, easy) == :close(:keep)
}

test "a share that's exactly the threshold is enough" {
  expect route(opinions([100], [200, 100]), 0, hard) == :close(:remove)
  expect route(opinions([101], [200, 100]), 0, hard) == :ask_another
}

test "a tie never closes a report" {
  loose = Category { cost: 0, percent: 51, weight: 1, panel: 2 }
  expect route(opinions([200], [200]), 0, loose) == :escalate
  expect route(opinions([0], [0]), 0, loose) == :escalate
  expect route([], 0, loose) == :ask_another
}

test "a report goes to a senior once the rest of its panel couldn't settle it" {
  expect route(opinions([200], [200]), 0, hard) == :ask_another
  expect route(opinions([200], [200]), 1, hard) == :escalate
  expect route([], 3, easy) == :escalate
  expect route([], 0, Category { ..easy, panel: 0 }) == :escalate
}
