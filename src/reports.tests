const threshold = Category { cost: 0, percent: 66, weight: 200, panel: 3 }
const spot = Spot { place: 1, since: Moment.epoch() }

fn report_after(votes: [(Name, Verdict)]) -> Report {
  var report = Report("en", "spam", :normal, threshold, spot)
  for (reviewer, verdict) in votes {
    report.hand_to(reviewer)
    report.add_opinion(Opinion { reviewer, verdict, weight: 100 }, threshold, spot)
  }

  report
}

test "a third opinion settles a split, and only then are the verdicts given out" {
  split = report_after([("ann", :keep), ("bo", :remove)])
  expect split.status == :waiting(spot) and not split.is_escalated
  expect split.has_asked("ann") and not split.has_asked("cy")
  expect split.opinions_if_closed() is none

  settled = report_after([("ann", :keep), ("bo", :remove), ("cy", :remove)])
  expect settled.status == :closed(:agreed(:remove, threshold))
  expect settled.opinions_if_closed()?.size == 3
}

test "a pass uses up a seat on the panel, and a senior then decides" {
  var report = report_after([("ann", :keep), ("bo", :remove)])
  report.hand_to("cy")
  report.pass("cy", threshold, spot)
  expect report.is_escalated and report.has_asked("cy")

  report.hand_to("sam")
  report.decide("sam", :keep, spot.since)
  expect report.status == :closed(:decided(:keep, "sam"))
}

test "a report that's put back doesn't remember who had it" {
  var report = report_after([])
  report.hand_to("ann")
  report.put_back("ann", threshold, spot)
  expect report.is_fresh() and not report.has_asked("ann")
}

test "a category with no panel goes straight to a senior" {
  expect Report("en", "threat", :high, Category { ..threshold, panel: 0 }, spot).is_escalated
}

test "a report is dated when it closes, and again only when its appeal is decided" {
  expect report_after([("ann", :keep)]).decided_at is none
  var report = report_after([("ann", :keep), ("bo", :keep)])
  report.acknowledge()
  report.appeal(Spot { place: 2, since: spot.since + 1h })
  report.hand_to("sam")
  expect report.decided_at == some(spot.since)

  report.decide("sam", :keep, spot.since + 2h)
  expect report.decided_at == some(spot.since + 2h)
}

// The report as a release from before PURGE would have saved it.
pub fn undated(report: Report) -> Report { Report { ..report, decided_at: none } }
