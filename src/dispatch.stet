// Chooses the report that a reviewer gets next.
import ./lines { Line, Stage }
import ./promises { is_for_panel }
import ./reports { Report, Spot }
import ./reviewers { Rank, Reviewer }
import ./state { State }
import ./terms { Name, ReportId, Urgency }

data Candidate { id: ReportId, spot: Spot }

// Whether this report is waiting for someone like this reviewer, who hasn't been asked about it and
// can afford it.
pub spec fn may_get(
  state: State,
  name: Name,
  reviewer: Reviewer,
  id: ReportId,
  now: Moment,
) -> Bool {
  report = state.reports.row(id) else return false
  category = state.categories.row(report.category) else return false
  profile = reviewer.profile
  report.status is :waiting(_)
    and not report.knows(name)
    and profile.languages.has(report.language)
    and (profile.rank is :senior or not (report.is_escalated or report.needs_senior(category)))
    and (category.cost == 0 or reviewer.exposure.total(now) + category.cost <= profile.allowance)
}

// Whether the reviewer can read and afford the reports in this line.
spec fn suits(state: State, reviewer: Reviewer, line: Line, now: Moment) -> Bool {
  category = state.categories.row(line.2) else return false
  reviewer.profile.languages.has(line.1)
    and (category.cost == 0
      or reviewer.exposure.total(now) + category.cost <= reviewer.profile.allowance)
}

// Of the reports that this reviewer may be handed, returns the one with the best priority that has
// waited longest.
pub fn next_report(edit state: State, name: Name, reviewer: Reviewer, now: Moment) -> ReportId? {
  claim if result is some(id) { may_get(state, name, reviewer, id, now) }

  for urgency in Urgency.all {
    for stage in Stage.all {
      patience = wait_before(reviewer.profile.rank, urgency, stage) else continue
      var candidates = List<Candidate>()
      for line in lines_for(state, reviewer, lines.priority(urgency, stage), now) {
        invariant every earlier in candidates { may_get(state, name, reviewer, earlier.id, now) }

        if first_due(edit state, name, reviewer.profile.rank, line, patience, now) is some(due) {
          candidates.push(due)
        }
      }

      if candidates.min_by(candidate => candidate.spot.place) is some(first) { return first.id }
    }
  }

  none
}

// How long a report has to wait before someone of this rank is offered it, or none if they never
// are.
fn wait_before(rank: Rank, urgency: Urgency, stage: Stage) -> Duration? {
  match rank {
    :regular => if stage is :escalated { none } else { 0s }
    :senior => if stage is :escalated { 0s } else { urgency.patience }
  }
}

// The lines of one priority that aren't empty, and that the reviewer can read and afford. Of those
// that differ only in their spell, it has just the first.
fn lines_for(state: State, reviewer: Reviewer, priority: Int, now: Moment) -> List<Line> {
  claim every line in result { line.0 == priority and suits(state, reviewer, line, now) }

  var found = List<Line>()
  for language in reviewer.profile.languages {
    var walk = state.reports.all_by(it => it.waiting).under((priority, language))
    while walk.next() is some(row) {
      (_, _, category, place) = row.walk_key()
      if reviewer.can_afford(state.category(category).cost, now) {
        found.push((priority, language, category, state.spells.start_of(place)))
      }

      walk = state.reports
        .all_by(it => it.waiting)
        .under((priority, language))
        .after((priority, language, category))
    }
  }

  found
}

// Looks in this line, and then in those of later spells, for a report that has waited long enough.
fn first_due(
  edit state: State,
  name: Name,
  rank: Rank,
  first_line: Line,
  patience: Duration,
  now: Moment,
) -> Candidate? {
  claim if result is some(candidate) { is_offered(state, name, rank, first_line, candidate.id) }

  (priority, language, category, _) = first_line
  var start = first_line.3
  loop {
    if first_unasked(edit state, name, rank, (priority, language, category, start)) is some(first)
        and (patience == 0s or now - first.spot.since >= patience) {
      return first
    }

    next_spell = try state.spells.start_after(start)
    var later = state.reports
      .all_by(it => it.waiting)
      .under((priority, language, category))
      .from((priority, language, category, next_spell))
    start = state.spells.start_of((try later.next()).walk_key().3)
  }
}

// Until its category's backlog has been sorted, an open report may be beyond its panel. A regular
// reviewer skips it, but their bookmark doesn't, since other numbers could make it theirs again.
fn first_unasked(edit state: State, name: Name, rank: Rank, line: Line) -> Candidate? {
  claim if result is some(candidate) { is_offered(state, name, rank, line, candidate.id) }

  (priority, language, category, start) = line
  ends = state.spells.start_after(start) else Int.max_value()
  bookmark = state.bookmarks.get(line, name)
  rules = state.category(category)
  var passed_over = List<Int>(), has_skipped = false, found: Candidate? = none
  for row in state.reports
      .all_by(it => it.waiting)
      .under((priority, language, category))
      .after((priority, language, category, bookmark)) {
    report = row.value()
    prove report.status is :waiting(_)
    prove report.category == category
    prove report.language == language
    prove stands_in(report, line)
    if report.spot().place >= ends { break }
    if report.has_asked(name) {
      if not has_skipped { passed_over.push(report.spot().place) }
    } else if rank is :senior or not report.is_beyond_panel(rules) {
      found = Candidate { id: row.key(), spot: report.spot() }
      break
    } else if report.is_fresh() {
      break  // The rest of its line are fresh too, so they're just as far beyond it.
    } else {
      has_skipped = true
    }
  }

  state.bookmarks.advance(line, name, passed_over)
  found
}

spec fn is_offered(state: State, name: Name, rank: Rank, line: Line, id: ReportId) -> Bool {
  state.reports.row(id) is some(report)
    and stands_in(report, line)
    and not report.knows(name)
    and (rank is :senior or is_for_panel(state, id))
}

// This leaves out the spell, which only the order depends on.
spec fn stands_in(report: Report, line: Line) -> Bool {
  report.status is :waiting(_)
    and line.0 == lines.priority(report.urgency, lines.stage_of(report))
    and line.1 == report.language
    and line.2 == report.category
}
