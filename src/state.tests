// These tests break each rule in `State.rules` on purpose, which the commands never do.
import random
import ./agreement { Opinion }
import ./bookmarks { min_passed_over }
import ./driver { Driver }
import ./reviewers { Hold }

const now = Moment.from_seconds(1_800_000_000)
const spot = Spot { place: 99, since: now }
const closed_id: ReportId = ("forum", "closed")
const open_id: ReportId = ("forum", "open")

// Returns a server that has one closed report, and one open report that has ann's opinion. Ann has
// spent 10 of her 15 points.
fn with_closed_and_open() -> Driver {
  var server = Driver()
  server.now = now
  server.setup("root", ["REVIEWER ann regular 15 en"])
  server.setup("forum", ["SUBMIT closed en spam high x", "SUBMIT open en gore low y"])
  for name in ["ann", "bo", "ann"] { _ = server.review(name, "keep") }
  server
}

fn answer_as(edit state: State, name: Name, respond: fn(edit Report)) {
  var report = state.report(open_id)
  report.hand_to(name)
  respond(edit report)
  state.reports.put(open_id, report)
}

test "only a closed report can be removed, and none can be started again" {
  server = with_closed_and_open()
  expect server.allows(state => state.reports.remove(closed_id))
  expect not server.allows(state => state.reports.remove(open_id))
  expect not server.allows(state => {
    fresh = Report("en", "gore", :low, state.category("gore"), spot)
    state.reports.put(each(open_id, closed_id), fresh)
  })
}

test "only a senior can decide a report" {
  server = with_closed_and_open()
  expect server.allows(
    state => answer_as(edit state, "sam", report => report.decide("sam", :keep, now))
  )
  expect not server.allows(
    state => answer_as(edit state, "bo", report => report.decide("bo", :keep, now))
  )
}

test "acknowledging a report can't bring in another outcome" {
  server = with_closed_and_open()
  expect server.allows(state => {
    _ = state.reports.update(closed_id, report => report.acknowledge())
  })

  expect not server.allows(state => {
    var report = Report("en", "spam", :high, state.category("spam"), spot)
    report.hand_to("sam")
    report.decide("sam", :remove, now)
    report.acknowledge()
    state.reports.put(closed_id, report)
  })
}

test "an appeal can't be undone, and can't come with its verdict" {
  var server = Driver(), stages = List<State>()
  server.setup("forum", ["SUBMIT closed en spam high x"])
  for name in ["ann", "bo"] { _ = server.review(name, "keep") }
  stages.push(copy server.state)
  server.setup("forum", ["APPEAL closed"])
  stages.push(copy server.state)
  _ = server.review("sam", "remove")
  stages.push(copy server.state)

  (from, to) = (each(0..3), each(0..3))
  server.state = copy stages[from]
  is_allowed = server.allows(state => state.reports.put(closed_id, stages[to].report(closed_id)))
  expect is_allowed == (to == from or to == from + 1)
}

test "a report can't close under another category's threshold" {
  server = with_closed_and_open()
  opinion = Opinion { reviewer: "bo", verdict: :keep, weight: 200 }
  category: Name = each("gore", "spam")
  expect (category == "gore") == server.allows(state => {
    threshold = state.category(category)
    answer_as(edit state, "bo", report => report.add_opinion(opinion, threshold, spot))
  })
}

// Gets past the check in `take_case`, by raising the allowance for a moment.
fn hand_gore(edit state: State, name: Name, cost: terms.Points) {
  case = state.case_of(open_id, state.report(open_id))
  var reviewer = state.reviewer(name)
  profile = copy reviewer.profile
  reviewer.profile.allowance = 1_000
  reviewer.take_case(
    Hold { ticket: "t", ends: now + 1m, case, subject: :practice(:keep) },
    cost,
    now,
  )
  reviewer.profile = profile
  state.reviewers.put(name, reviewer)
}

test "a case can't be handed out cheaply or over an allowance, and exposure can't be wiped" {
  server = with_closed_and_open()
  expect server.allows(state => hand_gore(edit state, "bo", 10))
  expect not server.allows(state => hand_gore(edit state, "bo", 9))
  expect not server.allows(state => hand_gore(edit state, "ann", 10))
  expect not server.allows(state => state.reviewers.remove("ann"))
  expect not server.allows(
    state => state.reviewers.put("ann", Reviewer(state.reviewer("ann").profile))
  )
}

test "once its reports are gone, a server holds only its team and its counters" (seed: u32) {
  set_time_limit(120s)
  var rng = random.new(seed), server = Driver()
  names: List<Name> = ["ann", "bo", "cy", "di", "sam"]
  for step in 0..150 {
    name = names[rng.below(names.size)]
    category = ["spam", "gore"][rng.below(2)]
    key = "p{rng.below(step + 1)}"
    (sender, line): (Name, Text) = match rng.below(20) {
      0..=2 => ("forum", "SUBMIT p{step} en {category} {["high", "low"][rng.below(2)]} x")
      3 => ("root", "CATEGORY {category} 0 66 300 {rng.below(6)}")
      4 => ("forum", ["APPEAL {key}", "ACK {key} agreement", "FORGET {key}"][rng.below(3)])
      5 => (name, "PASS {name}")
      6..=13 => (name, "FETCH")
      else => (name, "VERDICT {name} {["keep", "remove"][rng.below(2)]}")
    }

    _ = server.send(sender, line)
    if rng.chance(0.05) { server.now += 15m }

    // A line that never empties can't collect bookmarks either.
    waiting = server.state.reports.all_by(it => it.waiting).values()
    expect server.state.bookmarks.size() * min_passed_over
      <= waiting.sum(report => names.count(asked => report.has_asked(asked)))
  }

  server.now += 10m
  server.setup("root", ["REVIEWER zed senior 100000 en"])
  server.now += 24h
  while server.send("zed", "FETCH") != "OK none" { server.setup("zed", ["VERDICT zed keep"]) }
  for (_, key) in server.state.reports.all().keys() { server.setup("forum", ["FORGET {key}"]) }

  // This names every field, so that a table can't be added without a thought for what it keeps.
  State {
    reports,
    posts,
    bookmarks,
    categories: _,
    reviewers: _,
    practice: _,
    appeal_totals: _,
    spells: _,
    last_place: _,
    first_opened: _,
  } = server.state

  expect [reports.size(), posts.size(), bookmarks.size()] == [0, 0, 0]
}

test "in a queue from before spells, a report from a fast clock holds up no other" {
  var server = Driver()
  for (key, minutes) in [("a", 60), ("b", 0), ("c", 40), ("d", 20)] {
    server.now = now + 1m * minutes
    server.setup("forum", ["SUBMIT {key} en {if key == "b" { "gore" } else { "spam" }} high {key}"])
  }

  server.state.spells = Spells()
  server.now = now + each(0s, 100h)
  server.state.upgrade(server.now)
  expect not server.state.needs_upgrade()
  server.now = now + 5m
  server.setup("forum", ["SUBMIT e en spam high e"])

  for (key, minutes) in [("b", 15), ("e", 20), ("d", 35), ("c", 55), ("a", 75)] {
    server.now = now + 1m * minutes - 1ms
    expect server.send("sam", "FETCH") == "OK none"
    server.now += 1ms
    expect server.review("sam", "keep") == key
  }
}

test "one upgrade is enough, whether the reports from before spells are waiting, held or none" {
  var server = Driver()
  for n in 0..each(0..=2) { server.setup("forum", ["SUBMIT p{n} en spam high x"]) }
  _ = server.send("ann", "FETCH")
  if each(false, true) { server.state.upgrade(now) }  // The data may be from after PURGE.
  server.state.spells = Spells()

  server.state.upgrade(now)
  expect not server.state.needs_upgrade()
  _ = server.send("ann", "PASS ann")
  expect not server.state.needs_upgrade()
}
