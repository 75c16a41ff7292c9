// What a producer can do with its own reports.
import ./promises/acknowledgements { is_result, may_acknowledge, was_acknowledged }
import ./promises/appeals { may_appeal, was_appealed }
import ./promises/closing { is_closed, judges_nothing }
import ./promises/routing { sorts_arrivals }
import ./promises/saving { is_stored, touches_only_report }
import ./promises/validity { is_valid }
import ./rejection { Rejection }
import ./reports { How, Report }
import ./state { State }
import ./terms { Case, Name, ReportId }

const results_per_reply = 100

// Sending the same report again changes nothing, so a producer that got no reply can retry.
pub fn submit(
  edit state: State,
  id: ReportId,
  case: Case,
  now: Moment,
  quota: Size,
  has_room: Bool,
) {
  claim if is_valid(old state) and succeeds { is_valid(state) }
  claim judges_nothing(old state, state)
  claim if succeeds {
    is_stored(state, id, case) and sorts_arrivals(old state, state)
  }

  claim touches_only_report(old state, state, id)
  claim if (old state).reports.row(id) is not none { identical(state, old state) }
  claim if (old state).reports.row(id) is none {
    succeeds
      == ((old state).categories.row(case.category) is not none
        and has_room
        and (old state).reports.count_in(:under(id.0)) < quota)
  }

  claim if succeeds and (old state).reports.row(id) is none {
    state.reports.row(id) is some(added)
      and state.categories.row(case.category) is some(rules)
      and added.is_escalated == added.needs_senior(rules)
  }

  if state.reports.get(id) is some(report) {
    if state.case_of(id, report) != case { fail Rejection.conflict }
    return
  }

  category = state.categories.get(case.category) else fail Rejection.no_category
  if not has_room or state.reports.count_under(id.0) >= quota { fail Rejection.full }
  spot = state.next_spot(now)
  state.reports.insert(id, Report(case.language, case.category, case.urgency, category, spot))
  state.posts.insert(id, case.post)
}

pub fn status(state: State, id: ReportId) -> Text {
  describe(state.reports.get(id) else fail Rejection.missing)
}

// Some of the closed reports that the producer hasn't acknowledged. It gets to the others by
// acknowledging or forgetting these.
pub fn results(state: State, producer: Name) -> List<Text> {
  first_results(state, producer).map(id => "{id.1} {describe(state.report(id))}")
}

fn first_results(state: State, producer: Name) -> List<ReportId> {
  claim every id in result { id.0 == producer and is_result(state, id) }
  claim result.size == 100 or every key: Name {
    if is_result(state, (producer, key)) { result.has((producer, key)) }
  }

  closed = state.reports.all_with_key(it => it.progress, ("closed", producer))
  closed.limit(results_per_reply).keys()
}

// `how` says which decision was read, so that a late request can't hide the result of an appeal.
pub fn acknowledge(edit state: State, id: ReportId, how: How) {
  claim if is_valid(old state) and succeeds { is_valid(state) }
  claim succeeds == may_acknowledge(old state, id, how)
  claim if succeeds {
    was_acknowledged(old state, state, id) and sorts_arrivals(old state, state)
  }

  claim state.reports.differs_only_at((old state).reports, id)

  var report = state.reports.get(id) else fail Rejection.missing
  decision = report.decision() else fail Rejection.open
  if decision.how != how { fail Rejection.conflict }
  report.acknowledge()
  state.reports.put(id, report)
}

// Appealing again changes nothing until it's decided, so a producer that got no reply can retry.
pub fn appeal(edit state: State, id: ReportId, now: Moment, has_room: Bool) {
  claim if is_valid(old state) and succeeds { is_valid(state) }
  claim succeeds == may_appeal(old state, id, has_room)
  claim if succeeds and is_closed(old state, id) { was_appealed(old state, state, id) }
  claim if not is_closed(old state, id) { identical(state, old state) }
  claim sorts_arrivals(old state, state), state.reports.differs_only_at((old state).reports, id)

  var report = state.reports.get(id) else fail Rejection.missing
  if report.status is not :closed(_) {
    if report.is_appealed() { return }
    fail Rejection.open
  }

  if report.is_appealed() { fail Rejection.final }
  if not has_room { fail Rejection.full }
  report.appeal(state.next_spot(now))
  state.reports.put(id, report)
}

pub fn forget(edit state: State, id: ReportId) {
  claim if is_valid(old state) and succeeds { is_valid(state) }
  claim judges_nothing(old state, state), sorts_arrivals(old state, state)
  claim touches_only_report(old state, state, id)
  claim if succeeds {
    state.reports.row(id) is none and state.posts.row(id) is none
  }

  report = state.reports.get(id) else fail Rejection.missing
  if report.status is not :closed(_) { fail Rejection.open }
  state.reports.remove(id)
  state.posts.remove(id)
}

fn describe(report: Report) -> Text {
  match report.decision() {
    some(decision) => "closed {decision.verdict.name} {decision.how.name}"
    none => if report.is_appealed() { "appealed" } else { report.progress().name }
  }
}
