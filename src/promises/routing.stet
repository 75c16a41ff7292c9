// Which reports are for regular reviewers, and which for a senior.
import server/store
import ../categories { Category }
import ../reports { Report }
import ../state { State }
import ../terms { Name, ReportId }

// ## What `commands.run` promises

// A regular reviewer is never handed a report that their panel can't settle by today's numbers.
pub spec fn spares_regular_reviewer(before: State, after: State, caller: Name) -> Bool {
  if after.reviewers.row(caller) is some(reviewer)
      and reviewer.profile.rank is :regular
      and reviewer.hold is some(hold)
      and hold.subject is :report(id) {
    before.reviewers.row(caller)?.hold == some(hold) or is_for_panel(after, id)
  }
}

// Each report that has joined the queue was judged by the numbers in force.
pub spec fn sorts_arrivals(before: State, after: State) -> Bool {
  every id: ReportId {
    after.reports.row(id) == before.reports.row(id)
      or is_sorted(after.reports.row(id), before.categories)
  }
}

// ## Terms

// Whether regular reviewers could still settle this report, by its category's numbers in `state`.
pub spec fn is_for_panel(state: State, id: ReportId) -> Bool {
  report = state.reports.row(id) else return false
  rules = state.categories.row(report.category) else return false
  not report.needs_senior(rules)
}

// The report, if it's waiting, is escalated exactly when it's an appeal, or these categories say
// that it needs a senior.
spec fn is_sorted(row: Report?, categories: store.Table<Name, Category>) -> Bool {
  report = row else return true
  if report.contested() is not none { return report.is_escalated }
  if report.status is :waiting(_) {
    categories.row(report.category) is some(rules)
      and report.is_escalated == report.needs_senior(rules)
  }
}

// A waiting report of this category went from open to escalated or back, and to the end of the
// queue.
pub spec fn has_moved(before: State, after: State, id: ReportId, name: Name, now: Moment) -> Bool {
  earlier = before.reports.row(id) else return false
  later = after.reports.row(id) else return false
  :waiting(spot) = later.status else return false
  earlier.status is :waiting(_)
    and earlier.category == name
    and earlier.contested() is none
    and later.continues(earlier)
    and later.decided_at == earlier.decided_at
    and later.given() == earlier.given()
    and later.passers() == earlier.passers()
    and later.is_escalated != earlier.is_escalated
    and is_sorted(later, before.categories)
    and spot.since == now
    and spot.place > before.last_place
}
