// The stored data, and the rules that every change to it has to follow.
part upgrades

import server/rules
import server/saved_state
import server/store
import ./bookmarks { Bookmarks }
import ./categories { Category }
import ./holds
import ./lines { Reports }
import ./practice { PracticeSet }
import ./promises/deadlines { is_end_of_time }
import ./promises/validity { is_valid }
import ./rejection { Rejection }
import ./reports { Progress, Report, Spot }
import ./reviewers { Reviewer, ReviewerIndexes }
import ./spells { Spells }
import ./terms { Case, Name, Post, ReportId }

// How the appeals in one category have been decided. Deleting a report doesn't lower these.
pub data AppealTotals { upheld: Int = 0, overturned: Int = 0 }

pub type State {
  pub categories: store.Table<Name, Category> = store.Table(),
  pub reports: Reports = store.Table(),
  // A post is kept apart from its report, so that it isn't written again with each verdict.
  pub posts: store.Table<ReportId, Post> = store.Table(),
  pub reviewers: store.Table<Name, Reviewer, store.InMemory, ReviewerIndexes> = store.Table(),
  pub bookmarks: Bookmarks = Bookmarks(),
  pub practice: PracticeSet = PracticeSet(),
  pub appeal_totals: store.Table<Name, AppealTotals> = store.Table(),
  pub readonly spells: Spells = Spells(),
  pub readonly last_place: Int = 0,
  // The date of every decision from before PURGE. See upgrades.stet.
  pub readonly first_opened: Moment? = none,
}

pub State is store.Tables {
  bookmarks as "line_bookmarks"
  removed = ["bookmarks"]  // See upgrades.stet.
}

pub fn State.new() -> State { State {} }

pub const database = saved_state.Database<State>.new()

pub State is saved_state.Stored {
  // This runs after every change, and nothing is saved if a rule is broken. Each `proved require`
  // also has every change prove that it can't break the rule.
  fn rules(before: State, after: State, edit tx: saved_state.Tx) {
    loses_nothing = after.reports.all_changes(
      before.reports,
      (_, old_row, new_row) => keeps_work(old_row, new_row),
    )
    kept_loses_nothing = tx.keeps_rule(
      "no open report or verdict is lost, and only an appeal changes a decision",
      loses_nothing,
    )
    proved require kept_loses_nothing

    closes_rightly = after.reports.all_changes(
      before.reports,
      (_, old_row, new_row) => may_close(before, old_row, new_row),
    )
    kept_closes_rightly =
      tx.keeps_rule("a report closes by its category's threshold or by a senior", closes_rightly)
    proved require kept_closes_rightly

    now = tx.now
    is_paid = after.reviewers.all_changes(
      before.reviewers,
      (_, old_row, new_row) => is_paid_for(after, old_row, new_row, now),
    )
    tx.guard_rule("each case is charged for, and fits in the allowance", is_paid)

    holds_match = holds.stay_matched(before, after)
    tx.guard_rule("a held report is its reviewer's case in hand", holds_match)

    // These are proved too, each on one condition. Only tests skip proofs, as package.stet says.
    if not tx.skips_proof {
      proved require if not is_end_of_time(now) { is_paid }
      proved require if is_valid(before) { is_valid(after) }
      proved require if is_valid(before) { holds_match }
    }
  }
}

fn keeps_work(old_row: Report?, new_row: Report?) -> Bool {
  earlier = old_row else return true
  later = new_row else return earlier.status is :closed(_)
  if earlier.status is not :closed(_) { return later.keeps_opinions_of(earlier) }
  later == earlier or later.is_appeal_of(earlier) or later.is_acknowledgement_of(earlier)
}

// A Report can only close by meeting some threshold or in someone's name. This tests which, as it
// closes. By the time that it's acknowledged, the threshold or the rank may have changed.
fn may_close(state: State, old_row: Report?, new_row: Report?) -> Bool {
  report = new_row else return true
  if old_row?.status == some(report.status) { return true }
  match report.status {
    :waiting(_) | :held(_) => true
    :closed(:agreed(_, under)) => state.categories.get(report.category) == some(under)
    :closed(:decided(_, name)) => state.reviewers.get(name)?.profile.rank == some(:senior)
  }
}

fn is_paid_for(state: State, old_row: Reviewer?, new_row: Reviewer?, now: Moment) -> Bool {
  later = new_row else return false
  earlier = old_row else return later.hold is none
  if later.hold is some(hold) and later.hold != earlier.hold {
    category = state.categories.get(hold.case.category) else return false
    spent = later.exposure.spent(now)
    spent == earlier.exposure.spent(now) + category.cost
      and (category.cost == 0 or spent <= later.profile.allowance)
  } else {
    later.exposure == earlier.exposure
  }
}

// Returns a spot at the back of the queue.
pub fn State.next_spot(edit self, now: Moment) -> Spot {
  @last_place += 1
  spot = Spot { place: @last_place, since: now }
  @spells.note(spot)
  spot
}

// Saves a waiting report once `leave` has handed it out or moved it, and drops any bookmark that
// relied on it.
pub inline fn State.leave_line(
  edit self,
  id: ReportId,
  take report: Report,
  leave: fn(edit Report),
) {
  stretch = lines.stretch_of(report, @spells)
  leave(edit report)
  @reports.put(id, report)
  @bookmarks.drop_spent(stretch, @reports)
}

pub fn State.count(self, progress: Progress) -> Size {
  listed = @reports.all_by(it => it.progress).under(progress.name).count()
  if progress is not :closed { return listed }
  acknowledged = @reports.size() - @count_unacknowledged()
  listed + acknowledged
}

// This counts the open reports too.
pub fn State.count_unacknowledged(self) -> Size { @reports.all_by(it => it.progress).count() }

pub fn State.totals_in(self, category: Name) -> AppealTotals {
  @appeal_totals.get(category) else AppealTotals {}
}

pub fn State.reviewer(self, name: Name) -> Reviewer {
  @reviewers.get(name) else fail Rejection.no_profile
}

// These lookups are for keys that came from another row, and not from a client.

pub fn State.category(self, name: Name) -> Category {
  @categories.get(name) else panic("a category is never removed")
}

pub fn State.report(self, id: ReportId) -> Report {
  @reports.get(id) else panic("an open report is never removed")
}

pub fn State.case_of(self, id: ReportId, report: Report) -> Case {
  post = @posts.get(id) else panic("each report has a post")
  Case { language: report.language, category: report.category, urgency: report.urgency, post }
}
