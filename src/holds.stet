// Checks that a change keeps each held report and its reviewer's case in hand together. A report
// that nobody holds would never come back, and a case that isn't its report's would be judged or
// charged as something else.
import ./reports { Report }
import ./reviewers { Reviewer }
import ./state { State }
import ./terms { Case, Name, ReportId }

// Either end of a hold could be changed without the other. So this checks each row that changed,
// and the row that it used to point to.
pub fn stay_matched(before: State, after: State) -> Bool {
  reports_match = after.reports.all_changes(before.reports, (id, old_row, _) => {
    is_with_its_holder(after, id) and holds_own_report(after, holder_of(old_row))
  })

  reviewers_match = after.reviewers.all_changes(before.reviewers, (name, old_row, _) => {
    holds_own_report(after, name) and is_with_its_holder(after, report_of(old_row))
  })

  posts_match = after.posts.all_changes(before.posts, (id, _, _) => is_with_its_holder(after, id))
  reports_match and reviewers_match and posts_match
}

// If the report is held, its reviewer has it in hand, and was shown it as it is.
fn is_with_its_holder(state: State, report_id: ReportId?) -> Bool {
  id = report_id else return true
  report = state.reports.get(id) else return true
  :held(name) = report.status else return true
  hold = state.reviewers.get(name)?.hold else return false
  post = state.posts.get(id) else return false
  hold.subject == :report(id)
    and hold.case == Case {
      language: report.language,
      category: report.category,
      urgency: report.urgency,
      post,
    }
}

// If the reviewer has a report in hand, it's held by them.
fn holds_own_report(state: State, reviewer: Name?) -> Bool {
  name = reviewer else return true
  id = report_of(state.reviewers.get(name)) else return true
  holder_of(state.reports.get(id)) == some(name) and is_with_its_holder(state, id)
}

fn holder_of(row: Report?) -> Name? {
  report = try row
  if report.status is :held(name) { name } else { none }
}

fn report_of(row: Reviewer?) -> ReportId? {
  hold = try row?.hold
  if hold.subject is :report(id) { id } else { none }
}
