// What APPEAL may do to a closed report, and who may decide the appeal.
import ../protocol { Command }
import ../reports { How }
import ../state { State }
import ../terms { Name, ReportId }
import ./closing { ends_in, has_same_history, is_closed }

// ## What `commands.run` promises

// An APPEAL is accepted if it's the first against a closed report, or repeats an undecided one.
pub spec fn may_appeal(state: State, id: ReportId, has_room: Bool) -> Bool {
  report = state.reports.row(id) else return false
  if report.status is :closed(_) {
    report.contested() is none and has_room
  } else {
    report.contested() is not none
  }
}

// An APPEAL against a closed report puts it back in the queue.
pub spec fn records_appeal(before: State, after: State, command: Command, caller: Name) -> Bool {
  if command is :appeal(key) and is_closed(before, (caller, key)) {
    was_appealed(before, after, (caller, key))
  }
}

// Nobody hears an appeal against their own verdict, and the first decision is kept meanwhile.
pub spec fn hears_fairly(before: State, after: State, caller: Name) -> Bool {
  every id: ReportId { is_heard_fairly(before, after, id, caller) }
}

// The totals of appeals change only as one is decided.
pub spec fn keeps_totals(before: State, after: State, command: Command, caller: Name) -> Bool {
  if command is :answer(_, _) {
    counts_verdict(before, after, caller)
  } else {
    identical(after.appeal_totals, before.appeal_totals)
  }
}

// ## Terms

// The report, which had never been appealed, keeps its outcome, its verdicts and its passes, and
// waits for a senior at the back of the queue.
pub spec fn was_appealed(before: State, after: State, id: ReportId) -> Bool {
  earlier = before.reports.row(id) else return false
  later = after.reports.row(id) else return false
  :closed(outcome) = earlier.status else return false
  :waiting(spot) = later.status else return false
  earlier.contested() is none
    and later.contested() == some(outcome)
    and has_same_history(earlier, later)
    and later.is_escalated
    and spot.place == after.last_place
    and spot.place > before.last_place
}

// If this report was an undecided appeal, it's still against the same outcome and has the same
// verdicts. If it has closed, this caller decided it, who is a senior and had never been asked.
spec fn is_heard_fairly(before: State, after: State, id: ReportId, caller: Name) -> Bool {
  earlier = before.reports.row(id) else return true
  if earlier.contested() is none or earlier.status is :closed(_) { return true }
  later = after.reports.row(id) else return false
  later.contested() == earlier.contested()
    and later.given() == earlier.given()
    and if later.status is :closed(outcome) {
      outcome is :decided(_, name)
        and name == caller
        and before.reviewers.row(caller)?.profile.rank == some(:senior)
        and not earlier.knows(caller)
    }
}

// Whether this reviewer had a report of this category in hand, which now ends in this word.
spec fn has_decided(before: State, after: State, name: Name, category: Name, how: How) -> Bool {
  hold = before.reviewers.row(name)?.hold else return false
  :report(id) = hold.subject else return false
  report = after.reports.row(id) else return false
  report.category == category and ends_in(report, how)
}

// This reviewer's verdict added one to the right total if it decided an appeal, and to no other.
pub spec fn counts_verdict(before: State, after: State, name: Name) -> Bool {
  every category: Name {
    upheld_in(after, category) - upheld_in(before, category)
        == if has_decided(before, after, name, category, :upheld) { 1 } else { 0 }
      and overturned_in(after, category) - overturned_in(before, category)
        == if has_decided(before, after, name, category, :overturned) { 1 } else { 0 }
  }
}

spec fn upheld_in(state: State, category: Name) -> Int {
  state.appeal_totals.row(category)?.upheld else 0
}

spec fn overturned_in(state: State, category: Name) -> Int {
  state.appeal_totals.row(category)?.overturned else 0
}
