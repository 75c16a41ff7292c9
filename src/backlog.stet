// Applies a category's numbers to the reports that are waiting. There may be too many for one
// change, so it's done in batches, from the one that has waited longest.
import ./promises/routing { has_moved }
import ./promises/validity { is_valid }
import ./state { State }
import ./terms { Name, ReportId }

// The places that are still to be sorted. A report that joins the queue once the numbers have
// changed is judged as it arrives, so `through` is fixed then, and no wave can add to the work.
pub data Backlog { category: Name, after: Int = 0, through: Int }

// Looks at up to `size` of the backlog's reports. Returns the last one's place, or none if there
// were no more.
//
// A report that moves goes to the back, and one that's already right is left alone. So those that
// move keep their order, even if the work is cut short and started again.
pub fn sort_batch(edit state: State, left: Backlog, size: Size, now: Moment) -> Int? {
  claim if is_valid(old state) { is_valid(state) }
  claim every id: ReportId {
    state.reports.row(id) == (old state).reports.row(id)
      or has_moved(old state, state, id, left.category, now)
  }

  claim identical(state.posts, (old state).posts)
  claim identical(state.categories, (old state).categories)
  claim identical(state.appeal_totals, (old state).appeal_totals)
  claim identical(state.reviewers, (old state).reviewers)

  Backlog { category, after, through } = left
  rules = state.category(category)
  waiting = state.reports.all_by(it => it.backlog).under(category)
  rest = waiting.after((category, after)).through((category, through))
  var last_place: Int? = none
  ids = rest.limit(size).keys()
  prove every id in ids {
    state.reports.row(id) is some(listed)
      and listed.status is :waiting(_)
      and listed.category == category
  }

  for id in ids {
    invariant state.last_place >= (old state).last_place
    invariant every other: ReportId {
      state.reports.row(other) == (old state).reports.row(other)
        or has_moved(old state, state, other, category, now)
    }

    report = state.report(id)
    last_place = report.spot().place
    if report.is_escalated != report.is_beyond_panel(rules) {
      spot = state.next_spot(now)
      state.leave_line(id, report, moved => moved.requeue(rules, spot))
    }
  }

  last_place
}
