// The stored data, and the rules that every change to it has to follow.
import server/saved_state
import server/store
import ./categories { Category }
import ./lines { ReportIndexes }
import ./practice { PracticeSet }
import ./rejection { Rejection }
import ./reports { Report, Spot }
import ./reviewers { Reviewer, ReviewerIndexes }
import ./terms { Case, Name, Post, ReportId }

pub type State {
  pub categories: store.Table<Name, Category> = store.Table(),
  pub reports: store.Table<ReportId, Report, store.InMemory, ReportIndexes> = store.Table(),
  // A post is kept apart from its report, so that it isn't written again with each verdict.
  pub posts: store.Table<ReportId, Post> = store.Table(),
  pub reviewers: store.Table<Name, Reviewer, store.InMemory, ReviewerIndexes> = store.Table(),
  pub practice: PracticeSet = PracticeSet(),
  last_place: Int = 0,
}

pub State is store.Tables

pub fn State.new() -> State { State {} }

pub const database = saved_state.Database<State>.new()

pub State is saved_state.Stored {
  fn rules(_before: State, _after: State, edit _tx: saved_state.Tx) {}
}

// Returns a spot at the back of the queue.
pub fn State.next_spot(edit self, now: Moment) -> Spot {
  @last_place += 1
  Spot { place: @last_place, since: now }
}

pub fn State.reviewer(self, name: Name) -> Reviewer {
  @reviewers.get(name) else fail Rejection.no_profile
}

// These lookups are for keys that came from another row, and not from a client.

pub fn State.category(self, name: Name) -> Category {
  @categories.get(name) else panic("a category is never removed")
}

pub fn State.report(self, id: ReportId) -> Report {
  @reports.get(id) else panic("an open report is never removed")
}

pub fn State.case_of(self, id: ReportId, report: Report) -> Case {
  post = @posts.get(id) else panic("each report has a post")
  Case { language: report.language, category: report.category, urgency: report.urgency, post }
}
