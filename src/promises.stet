// What one request may do to a report and to a reviewer. `commands.run` proves these of every row.
// Only claims use them, and they share no code with the commands or with `State.rules`.
import server/store
import ./categories { Category }
import ./endings { has_ended }
import ./reports { Report }
import ./reviewers { Reviewer }
import ./state { State }
import ./terms { Case, Name, ReportId }

// Times are clamped at some 18,000 years from now, so the very last one has no next 24 hours.
pub spec fn is_end_of_time(now: Moment) -> Bool { now + 24h == now }

// ## Holds that end with no verdict

pub spec fn is_late(state: State, name: Name, now: Moment) -> Bool {
  state.reviewers.row(name)?.hold is some(hold) and hold.ends <= now
}

// A regular reviewer who runs out of time has passed, and a senior hasn't.
pub spec fn has_timed_out(before: State, after: State, name: Name) -> Bool {
  reviewer = before.reviewers.row(name) else return false
  has_ended(
    before,
    after,
    name,
    if reviewer.profile.rank is :regular { :passed } else { :put_back },
  )
}

// Whether all that happened is that some holds ran out.
pub spec fn only_expires(before: State, after: State, now: Moment) -> Bool {
  every id: ReportId {
    is_same_or_requeued(before.reports.row(id), after.reports.row(id))
  }
    and every name: Name {
      is_same_or_expired(before.reviewers.row(name), after.reviewers.row(name), now)
    }
}

spec fn is_same_or_requeued(old_row: Report?, new_row: Report?) -> Bool {
  earlier = old_row else return new_row is none
  later = new_row else return false
  later == earlier
    or (earlier.status is :held(_) and later.status is :waiting(_) and stays_open(earlier, later))
}

spec fn is_same_or_expired(old_row: Reviewer?, new_row: Reviewer?, now: Moment) -> Bool {
  earlier = old_row else return new_row is none
  later = new_row else return false
  later.profile == earlier.profile
    and later.record == earlier.record
    and later.exposure == earlier.exposure
    and (later.hold == earlier.hold
      or (later.hold is none and earlier.hold is some(hold) and hold.ends <= now))
}

// Whether this reviewer has a case in hand under this ticket, whose time hasn't run out.
pub spec fn is_in_time(state: State, name: Name, ticket: Str, now: Moment) -> Bool {
  state.reviewers.row(name)?.hold is some(hold) and hold.ticket == ticket and now < hold.ends
}

// ## Submissions

// Whether the report with this id is about this case, so that its category's rules apply to it.
pub spec fn is_stored(state: State, id: ReportId, case: Case) -> Bool {
  report = state.reports.row(id) else return false
  report.language == case.language
    and report.category == case.category
    and report.urgency == case.urgency
    and state.posts.row(id) == some(case.post)
}

// The report wasn't added or removed, and its post is as it was.
pub spec fn is_kept(before: State, after: State, id: ReportId) -> Bool {
  (after.reports.row(id) is none) == (before.reports.row(id) is none)
    and after.posts.row(id) == before.posts.row(id)
}

pub spec fn keeps_reports(before: State, after: State) -> Bool {
  every id: ReportId { is_kept(before, after, id) }
}

pub spec fn touches_only_report(before: State, after: State, id: ReportId) -> Bool {
  after.reports.differs_only_at(before.reports, id)
    and after.posts.differs_only_at(before.posts, id)
}

// ## Panels

// Whether regular reviewers could still settle this report, by its category's numbers in `state`.
pub spec fn is_for_panel(state: State, id: ReportId) -> Bool {
  report = state.reports.row(id) else return false
  rules = state.categories.row(report.category) else return false
  not report.needs_senior(rules)
}

// The report, if it's waiting, is escalated exactly when it's an appeal, or these categories say
// that it needs a senior.
pub spec fn is_sorted(row: Report?, categories: store.Table<Name, Category>) -> Bool {
  report = row else return true
  if report.contested() is not none { return report.is_escalated }
  if report.status is :waiting(_) {
    categories.row(report.category) is some(rules)
      and report.is_escalated == report.needs_senior(rules)
  }
}

// Each report that has joined the queue was judged by the numbers in force.
pub spec fn sorts_arrivals(before: State, after: State) -> Bool {
  every id: ReportId {
    after.reports.row(id) == before.reports.row(id)
      or is_sorted(after.reports.row(id), before.categories)
  }
}

// A waiting report of this category went from open to escalated or back, and to the end of the
// queue.
pub spec fn has_moved(before: State, after: State, id: ReportId, name: Name, now: Moment) -> Bool {
  earlier = before.reports.row(id) else return false
  later = after.reports.row(id) else return false
  :waiting(spot) = later.status else return false
  earlier.status is :waiting(_)
    and earlier.category == name
    and earlier.contested() is none
    and later.continues(earlier)
    and later.decided_at == earlier.decided_at
    and later.given() == earlier.given()
    and later.passers() == earlier.passers()
    and later.is_escalated != earlier.is_escalated
    and is_sorted(later, before.categories)
    and spot.since == now
    and spot.place > before.last_place
}

// ## Verdicts

// The report is still open, with the same verdicts, and no pass has been forgotten.
spec fn stays_open(earlier: Report, later: Report) -> Bool {
  earlier.status is not :closed(_)
    and later.status is not :closed(_)
    and later.continues(earlier)
    and later.decided_at == earlier.decided_at
    and later.given() == earlier.given()
    and earlier.passers().is_prefix_of(later.passers())
}

// No verdict was added, changed or lost, and the report didn't close. It may be new, and it may be
// gone if it had closed.
pub spec fn is_unjudged(old_row: Report?, new_row: Report?) -> Bool {
  match (old_row, new_row) {
    (none, none) => true
    (none, some(later)) => later.status is :waiting(_)
      and later.given().is_empty()
      and later.contested() is none
      and later.decided_at is none
    (some(earlier), none) => earlier.status is :closed(_)
    (some(earlier), some(later)) => later == earlier or stays_open(earlier, later)
  }
}

// Their record is as it was, or they're a newcomer.
spec fn is_ungraded(old_row: Reviewer?, new_row: Reviewer?) -> Bool {
  later = new_row else return old_row is none
  earlier = old_row else return later.record.results.is_empty()
  later.record == earlier.record
}

// No other report gained a verdict or closed, and nobody else's record changed.
pub spec fn judges_only(before: State, after: State, report: ReportId?, reviewer: Name?) -> Bool {
  every id: ReportId {
    report == some(id) or is_unjudged(before.reports.row(id), after.reports.row(id))
  }
    and every name: Name {
      reviewer == some(name) or is_ungraded(before.reviewers.row(name), after.reviewers.row(name))
    }
}

pub spec fn judges_nothing(before: State, after: State) -> Bool {
  judges_only(before, after, none, none)
}

// It's none for a practice case.
pub spec fn report_in_hand(state: State, name: Name) -> ReportId? {
  hold = try state.reviewers.row(name)?.hold
  if hold.subject is :report(id) { id } else { none }
}

// ## Exposure

// They were handed nothing new, and their exposure is as it was.
pub spec fn is_unexposed(old_row: Reviewer?, new_row: Reviewer?) -> Bool {
  later = new_row else return old_row is none
  earlier = old_row else return later.hold is none
  later.exposure == earlier.exposure and (later.hold is none or later.hold == earlier.hold)
}

pub spec fn exposes_nobody(before: State, after: State) -> Bool {
  every name: Name {
    is_unexposed(before.reviewers.row(name), after.reviewers.row(name))
  }
}

// They have a new case, whose category's whole cost counts for the next 24 hours, on top of all
// that already did. If it has a cost, the total is within their allowance.
pub spec fn is_charged(before: State, after: State, name: Name, now: Moment) -> Bool {
  earlier = before.reviewers.row(name) else return false
  later = after.reviewers.row(name) else return false
  hold = later.hold else return false
  category = before.categories.row(hold.case.category) else return false
  (now < hold.ends or is_end_of_time(now))
    and if earlier.hold is some(last) { last.ends <= now }
    and later.profile == earlier.profile
    and (category.cost == 0 or later.exposure.total(now) <= earlier.profile.allowance)
    and every time: Moment {
      if now <= time < now + 24h {
        later.exposure.total(time) == earlier.exposure.total(time) + category.cost
      }
    }
}
