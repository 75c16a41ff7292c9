// What a request has to save as it was given, and what it has to leave alone.
import ../protocol { Command }
import ../state { State }
import ../terms { Case, Name, ReportId }

// ## What `commands.run` promises

pub spec fn stores_submission(after: State, command: Command, caller: Name) -> Bool {
  if command is :submit(key, case) { is_stored(after, (caller, key), case) }
}

// A report comes only with its producer's SUBMIT, and the only command that it goes with is their
// FORGET.
pub spec fn keeps_other_reports(
  before: State,
  after: State,
  command: Command,
  caller: Name,
) -> Bool {
  every id: ReportId {
    if command is :forget(key) and id == (caller, key) {
      after.reports.row(id) is none and after.posts.row(id) is none
    } else {
      is_kept(before, after, id)
        or (command is :submit(key, _) and id == (caller, key) and before.reports.row(id) is none)
    }
  }
}

// A threshold or a cost changes only when it's set, and is saved as given.
pub spec fn sets_category_as_given(before: State, after: State, command: Command) -> Bool {
  every name: Name {
    after.categories.row(name)
      == if command is :set_category(key, category) and key == name {
        some(category)
      } else {
        before.categories.row(name)
      }
  }
}

// The same goes for a rank, an allowance or a language.
pub spec fn sets_profile_as_given(before: State, after: State, command: Command) -> Bool {
  every name: Name {
    after.reviewers.row(name)?.profile
      == if command is :set_profile(key, profile) and key == name {
        some(profile)
      } else {
        before.reviewers.row(name)?.profile
      }
  }
}

// A new practice case will be marked by the answer that's saved with its post.
pub spec fn gives_saved_practice(before: State, after: State, caller: Name) -> Bool {
  if after.reviewers.row(caller)?.hold is some(hold) and hold.subject is :practice(known) {
    before.reviewers.row(caller)?.hold == some(hold) or before.practice.has_case(hold.case, known)
  }
}

// ## Terms

// Whether the report with this id is about this case, so that its category's rules apply to it.
pub spec fn is_stored(state: State, id: ReportId, case: Case) -> Bool {
  report = state.reports.row(id) else return false
  report.language == case.language
    and report.category == case.category
    and report.urgency == case.urgency
    and state.posts.row(id) == some(case.post)
}

// The report wasn't added or removed, and its post is as it was.
spec fn is_kept(before: State, after: State, id: ReportId) -> Bool {
  (after.reports.row(id) is none) == (before.reports.row(id) is none)
    and after.posts.row(id) == before.posts.row(id)
}

pub spec fn keeps_reports(before: State, after: State) -> Bool {
  every id: ReportId { is_kept(before, after, id) }
}

pub spec fn touches_only_report(before: State, after: State, id: ReportId) -> Bool {
  after.reports.differs_only_at(before.reports, id)
    and after.posts.differs_only_at(before.posts, id)
}
