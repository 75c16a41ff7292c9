// These tests pull the two ends of a hold apart on purpose, which the commands never do.
import server/saved_state
import ./driver { Driver }
import ./rejection { Rejection }
import ./reports { Spot }
import ./reviewers { Hold, Subject }

const now = Moment.from_seconds(1_800_000_000)
const held_id: ReportId = ("forum", "held")
const waiting_id: ReportId = ("forum", "waiting")

// Returns whether the rules allow this edit of a State in which ann holds one of two reports.
fn is_allowed(make_edit: fn(edit State) fails Rejection) -> Bool {
  var server = Driver()
  server.setup("forum", ["SUBMIT held en spam high x", "SUBMIT waiting en spam high y"])
  expect server.send("ann", "FETCH").ends_with(" x")

  var after = copy server.state, tx = saved_state.fake_tx("", now)
  make_edit(edit after)
  saved_state.run_rules(server.state, after, edit tx)
  tx.broken_rule is none
}

fn mark_held(edit state: State, id: ReportId, name: Name) {
  _ = state.reports.update(id, report => report.hand_to(name))
}

fn mark_waiting(edit state: State, id: ReportId, name: Name) {
  rules = state.category("spam")
  spot = Spot { place: 99, since: now }
  _ = state.reports.update(id, report => report.put_back(name, rules, spot))
}

fn empty_hand(edit state: State, name: Name) {
  _ = state.reviewers.update(name, reviewer => reviewer.end_hold())
}

fn put_in_hand(edit state: State, name: Name, subject: Subject, case: Case) {
  hold = Hold { ticket: "t", ends: now + 1m, case, subject }
  _ = state.reviewers.update(name, reviewer => reviewer.take_case(hold, 0, now))
}

fn spam(post: terms.Post) -> Case {
  Case { language: "en", category: "spam", urgency: :high, post }
}

test "a hold ends at both ends, or at neither" {
  (frees_report, frees_reviewer) = (each(false, true), each(false, true))
  expect (frees_report == frees_reviewer) == is_allowed(state => {
    if frees_report { mark_waiting(edit state, held_id, "ann") }
    if frees_reviewer { empty_hand(edit state, "ann") }
  })
}

test "a hold starts at both ends, or at neither" {
  (marks_report, fills_hand) = (each(false, true), each(false, true))
  expect (marks_report == fills_hand) == is_allowed(state => {
    if marks_report { mark_held(edit state, waiting_id, "bo") }
    if fills_hand {
      put_in_hand(edit state, "bo", :report(waiting_id), spam("y"))
    }
  })
}

test "a case in hand shows its own report" {
  wrong = each(spam("x"), Case { ..spam("y"), language: "de" }, Case { ..spam("y"), urgency: :low })
  expect not is_allowed(state => {
    mark_held(edit state, waiting_id, "bo")
    put_in_hand(edit state, "bo", :report(waiting_id), wrong)
  })

  expect not is_allowed(state => state.posts.put(held_id, "z"))
}

test "two people can't hold one report, and one can't hold two" {
  expect not is_allowed(state => put_in_hand(edit state, "bo", :report(held_id), spam("x")))
  expect not is_allowed(state => mark_held(edit state, waiting_id, "ann"))
}

test "a practice case leaves the report that it stands in for in the queue" {
  marks_report = each(false, true)
  expect marks_report != is_allowed(state => {
    if marks_report { mark_held(edit state, waiting_id, "bo") }
    put_in_hand(edit state, "bo", :practice(:keep), spam("quiz"))
  })
}
