// When a report counts as decided, and what PURGE may delete.
import ../state { State }
import ../terms { Name, ReportId }
import ./closing { is_closed }

// ## What `commands.run` promises

// A report is dated `now` if it has just closed. Otherwise it keeps the date that it had.
pub spec fn dates_decisions(before: State, after: State, now: Moment) -> Bool {
  every id: ReportId {
    if after.reports.row(id) is some(later) {
      if is_closed(after, id) and not is_closed(before, id) {
        later.decided_at == some(now)
      } else {
        later.decided_at == before.reports.row(id)?.decided_at
      }
    }
  }
}

// ## What `purging.purge_batch` promises

// When this report was decided, if it's this producer's, and is closed and acknowledged.
pub spec fn settled_at(state: State, producer: Name, id: ReportId) -> Moment? {
  report = try state.reports.row(id)
  if id.0 != producer or report.status is not :closed(_) or not report.is_acknowledged {
    return none
  }

  report.decided_at else state.first_opened
}

pub spec fn is_due(state: State, producer: Name, id: ReportId, age: Int, now: Moment) -> Bool {
  time = settled_at(state, producer, id) else return false
  age == 0 or now.micros() - time.micros() >= age * 1_000_000
}

// None of the producer's settled reports was decided before this time.
pub spec fn has_none_before(state: State, producer: Name, time: Moment) -> Bool {
  every id: ReportId {
    if settled_at(state, producer, id) is some(other) { time <= other }
  }
}

pub spec fn is_untouched(before: State, after: State, id: ReportId) -> Bool {
  after.reports.row(id) == before.reports.row(id) and after.posts.row(id) == before.posts.row(id)
}

spec fn is_gone(state: State, id: ReportId) -> Bool {
  state.reports.row(id) is none and state.posts.row(id) is none
}

// Each report is as it was, or else it was due, has gone with its post, and had been closed at
// least as long as any that's left.
pub spec fn only_purges(
  before: State,
  after: State,
  producer: Name,
  age: Int,
  now: Moment,
) -> Bool {
  every id: ReportId {
    is_untouched(before, after, id)
      or (is_due(before, producer, id, age, now)
        and is_gone(after, id)
        and settled_at(before, producer, id) is some(time)
        and has_none_before(after, producer, time))
  }
}
