// What a request has to save as it was given, and what it has to leave alone.
import ../state { State }
import ../terms { Case, ReportId }

// Whether the report with this id is about this case, so that its category's rules apply to it.
pub spec fn is_stored(state: State, id: ReportId, case: Case) -> Bool {
  report = state.reports.row(id) else return false
  report.language == case.language
    and report.category == case.category
    and report.urgency == case.urgency
    and state.posts.row(id) == some(case.post)
}

// The report wasn't added or removed, and its post is as it was.
pub spec fn is_kept(before: State, after: State, id: ReportId) -> Bool {
  (after.reports.row(id) is none) == (before.reports.row(id) is none)
    and after.posts.row(id) == before.posts.row(id)
}

pub spec fn keeps_reports(before: State, after: State) -> Bool {
  every id: ReportId { is_kept(before, after, id) }
}

pub spec fn touches_only_report(before: State, after: State, id: ReportId) -> Bool {
  after.reports.differs_only_at(before.reports, id)
    and after.posts.differs_only_at(before.posts, id)
}
