// Which decisions are among a producer's results, and what ACK may do to them.
import ../reports { How }
import ../state { State }
import ../terms { ReportId }
import ./closing { ends_in, has_same_history }

pub spec fn may_acknowledge(state: State, id: ReportId, how: How) -> Bool {
  state.reports.row(id) is some(report) and ends_in(report, how)
}

// The report is marked, and is otherwise as it was.
pub spec fn was_acknowledged(before: State, after: State, id: ReportId) -> Bool {
  earlier = before.reports.row(id) else return false
  later = after.reports.row(id) else return false
  later.is_acknowledged
    and later.status == earlier.status
    and later.contested() == earlier.contested()
    and has_same_history(earlier, later)
}

// Whether this report is among those that its producer has yet to acknowledge.
pub spec fn is_result(state: State, id: ReportId) -> Bool {
  state.reports.row(id) is some(report)
    and report.status is :closed(_)
    and not report.is_acknowledged
}
