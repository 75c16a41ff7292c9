// What it means for a report to be closed, and which verdicts and records a request may change.
import ../protocol { Command }
import ../reports { How, Outcome, Report }
import ../reviewers { Reviewer }
import ../state { State }
import ../terms { Name, ReportId }

// ## What `commands.run` promises

// Only a VERDICT adds a verdict, closes a report or changes a record, and only for its own case. A
// closed report changes only by its own producer's APPEAL or ACK.
pub spec fn judges_only_own_case(
  before: State,
  after: State,
  command: Command,
  caller: Name,
) -> Bool {
  if command is :answer(_, _) {
    judges_only(before, after, report_in_hand(before, caller), caller)
  } else if command is :appeal(key) and is_closed(before, (caller, key)) {
    judges_only(before, after, (caller, key), none)
  } else if command is :acknowledge(key, _) {
    judges_only(before, after, (caller, key), none)
  } else {
    // With `judges_nothing`, this would be nested too deeply for the proof of `State.rules`.
    judges_only(before, after, none, none)
  }
}

// ## Terms

pub spec fn is_closed(state: State, id: ReportId) -> Bool {
  state.reports.row(id) is some(report) and report.status is :closed(_)
}

spec fn says_keep(outcome: Outcome) -> Bool { outcome is :agreed(:keep, _) | :decided(:keep, _) }

// Whether the report is closed, and this is the last word of its status.
pub spec fn ends_in(report: Report, how: How) -> Bool {
  :closed(outcome) = report.status else return false
  match how {
    :agreement => report.contested() is none and outcome is :agreed(_, _)
    :senior => report.contested() is none and outcome is :decided(_, _)
    :upheld => report.contested() is some(first) and says_keep(first) == says_keep(outcome)
    :overturned => report.contested() is some(first) and says_keep(first) != says_keep(outcome)
  }
}

// It's about the same case, and has the same date, verdicts and passes.
pub spec fn has_same_history(earlier: Report, later: Report) -> Bool {
  later.is_same_kind(earlier)
    and later.decided_at == earlier.decided_at
    and later.given() == earlier.given()
    and later.passers() == earlier.passers()
}

// The report is still open, with the same verdicts, and no pass has been forgotten.
pub spec fn stays_open(earlier: Report, later: Report) -> Bool {
  earlier.status is not :closed(_)
    and later.status is not :closed(_)
    and later.continues(earlier)
    and later.decided_at == earlier.decided_at
    and later.given() == earlier.given()
    and earlier.passers().is_prefix_of(later.passers())
}

// No verdict was added, changed or lost, and the report didn't close. It may be new, and it may be
// gone if it had closed.
spec fn is_unjudged(old_row: Report?, new_row: Report?) -> Bool {
  match (old_row, new_row) {
    (none, none) => true
    (none, some(later)) => later.status is :waiting(_)
      and later.given().is_empty()
      and later.contested() is none
      and later.decided_at is none
    (some(earlier), none) => earlier.status is :closed(_)
    (some(earlier), some(later)) => later == earlier or stays_open(earlier, later)
  }
}

// Their record is as it was, or they're a newcomer.
spec fn is_ungraded(old_row: Reviewer?, new_row: Reviewer?) -> Bool {
  later = new_row else return old_row is none
  earlier = old_row else return later.record.results.is_empty()
  later.record == earlier.record
}

// No other report gained a verdict or closed, and nobody else's record changed.
spec fn judges_only(before: State, after: State, report: ReportId?, reviewer: Name?) -> Bool {
  every id: ReportId {
    report == some(id) or is_unjudged(before.reports.row(id), after.reports.row(id))
  }
    and every name: Name {
      reviewer == some(name) or is_ungraded(before.reviewers.row(name), after.reviewers.row(name))
    }
}

pub spec fn judges_nothing(before: State, after: State) -> Bool {
  judges_only(before, after, none, none)
}

// It's none for a practice case.
spec fn report_in_hand(state: State, name: Name) -> ReportId? {
  hold = try state.reviewers.row(name)?.hold
  if hold.subject is :report(id) { id } else { none }
}
