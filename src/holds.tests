// These tests pull the two ends of a hold apart on purpose, which the commands never do.
import ./driver { Driver }
import ./reports { Spot }
import ./reviewers { Hold, Subject }

const now = Moment.from_seconds(1_800_000_000)
const held_id: ReportId = ("forum", "held")
const waiting_id: ReportId = ("forum", "waiting")

// Returns a server where ann holds one of two reports.
fn with_held_and_waiting() -> Driver {
  var server = Driver()
  server.setup("forum", ["SUBMIT held en spam high x", "SUBMIT waiting en spam high y"])
  expect server.send("ann", "FETCH").ends_with(" x")
  server
}

fn mark_held(edit state: State, id: ReportId, name: Name) {
  _ = state.reports.update(id, report => report.hand_to(name))
}

fn mark_waiting(edit state: State, id: ReportId, name: Name) {
  rules = state.category("spam")
  spot = Spot { place: 99, since: now }
  _ = state.reports.update(id, report => report.put_back(name, rules, spot))
}

fn empty_hand(edit state: State, name: Name) {
  _ = state.reviewers.update(name, reviewer => reviewer.end_hold())
}

fn put_in_hand(edit state: State, name: Name, subject: Subject, case: Case) {
  hold = Hold { ticket: "t", ends: now + 1m, case, subject }
  _ = state.reviewers.update(name, reviewer => reviewer.take_case(hold, 0, now))
}

fn spam(post: terms.Post) -> Case {
  Case { language: "en", category: "spam", urgency: :high, post }
}

test "a hold ends at both ends, or at neither" {
  server = with_held_and_waiting()
  (frees_report, frees_reviewer) = (each(false, true), each(false, true))
  expect (frees_report == frees_reviewer) == server.allows(state => {
    if frees_report { mark_waiting(edit state, held_id, "ann") }
    if frees_reviewer { empty_hand(edit state, "ann") }
  })
}

test "a hold starts at both ends, or at neither" {
  server = with_held_and_waiting()
  (marks_report, fills_hand) = (each(false, true), each(false, true))
  expect (marks_report == fills_hand) == server.allows(state => {
    if marks_report { mark_held(edit state, waiting_id, "bo") }
    if fills_hand {
      put_in_hand(edit state, "bo", :report(waiting_id), spam("y"))
    }
  })
}

test "a case in hand shows its own report" {
  server = with_held_and_waiting()
  wrong = each(spam("x"), Case { ..spam("y"), language: "de" }, Case { ..spam("y"), urgency: :low })
  expect not server.allows(state => {
    mark_held(edit state, waiting_id, "bo")
    put_in_hand(edit state, "bo", :report(waiting_id), wrong)
  })

  expect not server.allows(state => state.posts.put(held_id, "z"))
}

test "two people can't hold one report, and one can't hold two" {
  server = with_held_and_waiting()
  expect not server.allows(state => put_in_hand(edit state, "bo", :report(held_id), spam("x")))
  expect not server.allows(state => mark_held(edit state, waiting_id, "ann"))
}

test "a practice case leaves the report that it stands in for in the queue" {
  server = with_held_and_waiting()
  marks_report = each(false, true)
  expect marks_report != server.allows(state => {
    if marks_report { mark_held(edit state, waiting_id, "bo") }
    put_in_hand(edit state, "bo", :practice(:keep), spam("quiz"))
  })
}
