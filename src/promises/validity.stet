// What's true of every State that requests can lead to. `State.rules` has each change prove it.
import ../reports { Report }
import ../reviewers { Hold, Reviewer }
import ../state { State }
import ../terms { Name, ReportId }

pub spec fn is_valid(state: State) -> Bool {
  every id: ReportId {
    if state.reports.row(id) is some(report) { is_reachable(state, id, report) }
  }
    and every name: Name {
      if state.reviewers.row(name) is some(reviewer) { has_true_case(state, name, reviewer) }
    }
}

pub proof fn new_state_is_valid() { claim is_valid(State.new()) }

// A report has its post and its category. If it's held, its reviewer has it in hand, and so it
// comes back when their hold ends.
spec fn is_reachable(state: State, id: ReportId, report: Report) -> Bool {
  state.posts.row(id) is not none
    and state.categories.row(report.category) is not none
    and if report.status is :held(name) {
      state.reviewers.row(name)?.hold is some(hold) and hold.subject == :report(id)
    }
}

// A report in hand is held by this reviewer, and is the one that they were shown. Only a senior
// holds an escalated one.
spec fn has_true_case(state: State, name: Name, reviewer: Reviewer) -> Bool {
  hold = reviewer.hold else return true
  :report(id) = hold.subject else return true
  report = state.reports.row(id) else return false
  report.status == :held(name)
    and shows(state, hold, id, report)
    and (reviewer.profile.rank is :senior or not report.is_escalated)
}

spec fn shows(state: State, hold: Hold, id: ReportId, report: Report) -> Bool {
  hold.case.language == report.language
    and hold.case.category == report.category
    and hold.case.urgency == report.urgency
    and state.posts.row(id) == some(hold.case.post)
}
