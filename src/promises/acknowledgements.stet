// Which decisions are among a producer's results, and what ACK may do to them.
import ../protocol { Command }
import ../reports { How }
import ../state { State }
import ../terms { Name, ReportId }
import ./closing { ends_in, has_same_history, is_closed }

// ## What `commands.run` promises

// An ACK is accepted if the report is closed, and its status ends in this word.
pub spec fn may_acknowledge(state: State, id: ReportId, how: How) -> Bool {
  state.reports.row(id) is some(report) and ends_in(report, how)
}

pub spec fn records_ack(before: State, after: State, command: Command, caller: Name) -> Bool {
  if command is :acknowledge(key, _) { was_acknowledged(before, after, (caller, key)) }
}

// No decision is missed. It starts out as a result, and only its producer can end that.
pub spec fn misses_none(before: State, after: State, command: Command, caller: Name) -> Bool {
  every id: ReportId {
    if is_closed(after, id) and not is_closed(before, id) { is_result(after, id) }
      and if is_result(before, id) and after.reports.row(id) != before.reports.row(id) {
        command is :acknowledge(key, _) | :appeal(key) | :forget(key) and id == (caller, key)
      }
  }
}

// ## Terms

// The report is marked, and is otherwise as it was.
pub spec fn was_acknowledged(before: State, after: State, id: ReportId) -> Bool {
  earlier = before.reports.row(id) else return false
  later = after.reports.row(id) else return false
  later.is_acknowledged
    and later.status == earlier.status
    and later.contested() == earlier.contested()
    and has_same_history(earlier, later)
}

// Whether this report is among those that its producer has yet to acknowledge.
pub spec fn is_result(state: State, id: ReportId) -> Bool {
  state.reports.row(id) is some(report)
    and report.status is :closed(_)
    and not report.is_acknowledged
}
