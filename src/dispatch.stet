// Chooses the report that a reviewer gets next.
import ./lines { Line, Stage }
import ./reports { Report, Spot }
import ./reviewers { Rank, Reviewer }
import ./state { State }
import ./terms { Name, ReportId, Urgency }

data Candidate { id: ReportId, spot: Spot }

// Of the reports that this reviewer may be handed, returns the one with the best priority that has
// waited longest.
pub fn next_report(edit state: State, name: Name, reviewer: Reviewer, now: Moment) -> ReportId? {
  for urgency in Urgency.all {
    for stage in Stage.all {
      patience = wait_before(reviewer.profile.rank, urgency, stage) else continue
      var candidates = List<Candidate>()
      for line in lines_for(state, reviewer, lines.priority(urgency, stage), now) {
        candidate = first_unasked(edit state, name, line) else continue
        if patience == 0s or now - candidate.spot.since >= patience { candidates.push(candidate) }
      }

      if candidates.min_by(candidate => candidate.spot.place) is some(first) { return first.id }
    }
  }

  none
}

// How long a report has to wait before someone of this rank is offered it, or none if they never
// are.
fn wait_before(rank: Rank, urgency: Urgency, stage: Stage) -> Duration? {
  match rank {
    :regular => if stage is :escalated { none } else { 0s }
    :senior => if stage is :escalated { 0s } else { urgency.patience }
  }
}

// The lines of one priority that aren't empty, and that the reviewer can read and afford.
fn lines_for(state: State, reviewer: Reviewer, priority: Int, now: Moment) -> List<Line> {
  var found = List<Line>()
  for language in reviewer.profile.languages {
    var walk = state.reports.all_by(it => it.waiting).under((priority, language))
    while walk.next() is some(row) {
      category = row.value().category
      line: Line = (priority, language, category)
      if reviewer.can_afford(state.category(category).cost, now) { found.push(line) }
      walk = state.reports.all_by(it => it.waiting).under((priority, language)).after(line)
    }
  }

  found
}

// A reviewer who is ahead of the others leaves a long line of reports that they've answered. A
// bookmark saves walking past those at each fetch. It hides nothing, since a report joins a line
// only at the back, and someone who has been asked about it stays so.
fn first_unasked(edit state: State, name: Name, line: Line) -> Candidate? {
  (priority, language, category) = line
  key = (name, priority, language, category)
  bookmark = state.bookmarks.get(key) else 0
  var last_asked = bookmark, found: Candidate? = none
  for row in state.reports
      .all_by(it => it.waiting)
      .under(line)
      .after((priority, language, category, bookmark)) {
    report = row.value()
    if not report.has_asked(name) {
      found = Candidate { id: row.key(), spot: spot_of(report) }
      break
    }

    last_asked = spot_of(report).place
  }

  if last_asked != bookmark { state.bookmarks.put(key, last_asked) }
  found
}

fn spot_of(report: Report) -> Spot {
  :waiting(spot) = report.status else panic("only waiting reports are in a line")
  spot
}
