// Chooses the report that a reviewer gets next.
import ./lines { Line, Stage, stands_in, Stretch }
import ./promises/routing { is_for_panel }
import ./reports { Report, Spot }
import ./reviewers { Rank, Reviewer }
import ./state { State }
import ./terms { Name, ReportId, Urgency }

data Candidate { id: ReportId, spot: Spot }

// Whether this report is waiting for someone like this reviewer, who hasn't been asked about it and
// can afford it.
pub spec fn may_get(
  state: State,
  name: Name,
  reviewer: Reviewer,
  id: ReportId,
  now: Moment,
) -> Bool {
  report = state.reports.row(id) else return false
  category = state.categories.row(report.category) else return false
  profile = reviewer.profile
  report.status is :waiting(_)
    and not report.knows(name)
    and profile.languages.has(report.language)
    and (profile.rank is :senior or not (report.is_escalated or report.needs_senior(category)))
    and (category.cost == 0 or reviewer.exposure.total(now) + category.cost <= profile.allowance)
}

// Whether the reviewer can read and afford the reports in this line.
spec fn suits(state: State, reviewer: Reviewer, line: Line, now: Moment) -> Bool {
  category = state.categories.row(line.category) else return false
  reviewer.profile.languages.has(line.language)
    and (category.cost == 0
      or reviewer.exposure.total(now) + category.cost <= reviewer.profile.allowance)
}

// Of the reports that this reviewer may be handed, returns the one with the best priority that has
// waited longest.
pub fn next_report(edit state: State, name: Name, reviewer: Reviewer, now: Moment) -> ReportId? {
  claim if result is some(id) { may_get(state, name, reviewer, id, now) }

  for urgency in Urgency.all {
    for stage in Stage.all {
      patience = wait_before(reviewer.profile.rank, urgency, stage) else continue
      var candidates = List<Candidate>()
      for stretch in take stretches_for(state, reviewer, lines.priority(urgency, stage), now) {
        invariant every earlier in candidates { may_get(state, name, reviewer, earlier.id, now) }

        if first_due(edit state, name, reviewer.profile.rank, stretch, patience, now) is some(due) {
          candidates.push(due)
        }
      }

      if candidates.min_by(candidate => candidate.spot.place) is some(first) { return first.id }
    }
  }

  none
}

// How long a report has to wait before someone of this rank is offered it, or none if they never
// are.
fn wait_before(rank: Rank, urgency: Urgency, stage: Stage) -> Duration? {
  match rank {
    :regular => if stage is :escalated { none } else { 0s }
    :senior => if stage is :escalated { 0s } else { urgency.patience }
  }
}

// The first stretch of each line of this priority that the reviewer can read and afford.
fn stretches_for(state: State, reviewer: Reviewer, priority: Int, now: Moment) -> List<Stretch> {
  claim every stretch in result {
    stretch.line.priority == priority and suits(state, reviewer, stretch.line, now)
  }

  var found = List<Stretch>()
  for language in reviewer.profile.languages {
    found.append(
      lines.first_stretches(state.reports, state.spells, priority, language, category => {
        reviewer.can_afford(state.category(category).cost, now)
      })
    )
  }

  found
}

// Looks in this stretch, and then in the rest of its line, for a report that has waited long
// enough.
fn first_due(
  edit state: State,
  name: Name,
  rank: Rank,
  take first: Stretch,
  patience: Duration,
  now: Moment,
) -> Candidate? {
  claim if result is some(candidate) { is_offered(state, name, rank, first.line, candidate.id) }

  var stretch = first
  loop {
    if first_offered(edit state, name, rank, stretch) is some(candidate)
        and (patience == 0s or now - candidate.spot.since >= patience) {
      return candidate
    }

    stretch = try stretch.following(state.reports, state.spells)
  }
}

// The first report in the stretch that this reviewer may be handed, however long it has waited.
fn first_offered(edit state: State, name: Name, rank: Rank, stretch: Stretch) -> Candidate? {
  claim if result is some(candidate) { is_offered(state, name, rank, stretch.line, candidate.id) }

  (id, report) = try first_unasked(edit state, name, stretch)
  if rank is :senior or not report.is_beyond_panel(state.category(report.category)) {
    return Candidate { id, spot: report.spot() }
  }

  // The rest of a fresh report's line are fresh too, so they're just as far beyond the panel.
  if report.is_fresh() { return none }
  next_for_panel(state, name, stretch, report.spot().place)
}

// Moves the reviewer's bookmark past the reports that they've been asked about, and returns the
// next.
fn first_unasked(edit state: State, name: Name, stretch: Stretch) -> (ReportId, Report)? {
  claim if result is some((id, report)) {
    state.reports.row(id) == some(report)
      and stands_in(report, stretch.line)
      and not report.knows(name)
  }

  bookmark = state.bookmarks.get(stretch, name)
  search =
    stretch.search(bookmark, state.reports, state.spells, report => not report.has_asked(name))
  state.bookmarks.advance(stretch, name, search.passed_over)
  take search.found
}

// Until its category's backlog has been sorted, an open report may be beyond its panel. A regular
// reviewer skips it, but their bookmark doesn't, since other numbers could make it theirs again.
fn next_for_panel(state: State, name: Name, stretch: Stretch, after: Int) -> Candidate? {
  claim if result is some(candidate) {
    is_offered(state, name, :regular, stretch.line, candidate.id)
  }

  rules = state.category(stretch.line.category)
  search = stretch.search(after, state.reports, state.spells, report => {
    not report.has_asked(name) and not report.is_beyond_panel(rules)
  })

  search.found.map(((id, report)) => Candidate { id, spot: report.spot() })
}

spec fn is_offered(state: State, name: Name, rank: Rank, line: Line, id: ReportId) -> Bool {
  state.reports.row(id) is some(report)
    and stands_in(report, line)
    and not report.knows(name)
    and (rank is :senior or is_for_panel(state, id))
}
