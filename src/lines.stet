// The order of the queue. Waiting reports stand in lines, one for each priority, language and
// category, so that a reviewer's search passes over whole lines that they can't be handed. A line
// has a stretch for each spell, and each stretch is in the order of its dates.
import server/store
import ./reports { Report }
import ./spells { Spells }
import ./terms { Name, ReportId, Urgency }

// Among equally urgent reports, those that have been started come first.
pub type Stage = escalated | started | fresh

pub fn stage_of(report: Report) -> Stage {
  if report.is_escalated { :escalated } else if report.is_fresh() { :fresh } else { :started }
}

// The lowest is served first. Bookmarks are saved under these numbers, so drop them if these
// change.
pub fn priority(urgency: Urgency, stage: Stage) -> Int {
  Int(urgency) * Stage.all.size + Int(stage)
}

pub data Line { priority: Int, language: Name, category: Name }

// The line that a waiting report stands in.
fn line_of(report: Report) -> Line {
  Line {
    priority: priority(report.urgency, stage_of(report)),
    language: report.language,
    category: report.category,
  }
}

pub spec fn stands_in(report: Report, line: Line) -> Bool {
  report.status is :waiting(_)
    and line.priority == priority(report.urgency, stage_of(report))
    and line.language == report.language
    and line.category == report.category
}

// A line's fields, and then a place in it. It's flat so that a walk can be given just its first
// parts.
type WaitingKey = (Int, Name, Name, Int)

fn Line.key_at(self, place: Int) -> WaitingKey { (@priority, @language, @category, place) }

type Walk = store.Iter<ReportId, Report, store.InMemory, store.ByIndex<WaitingKey>>

// The reports that stand behind this place, in order.
fn Line.walk_after(self, place: Int, reports: Reports) -> Walk {
  reports.all_by(it => it.waiting).under((@priority, @language, @category)).after(@key_at(place))
}

// The places of the first `count` reports from `start` on.
pub fn Line.places_from(self, start: Int, count: Size, reports: Reports) -> List<Int> {
  @walk_after(start - 1, reports).limit(count).map(row => {
    (_, _, _, place) = row.walk_key()
    place
  })
}

// The reports that joined a line during one spell, which starts at the place `start`.
pub data Stretch { line: Line, start: Int }

fn stretch_at(take line: Line, place: Int, spells: Spells) -> Stretch {
  Stretch { line, start: spells.start_of(place) }
}

pub fn stretch_of(report: Report, spells: Spells) -> Stretch {
  stretch_at(line_of(report), report.spot().place, spells)
}

// The first stretch of each line of this priority and language that isn't empty, and whose category
// is wanted.
pub fn first_stretches(
  reports: Reports,
  spells: Spells,
  priority: Int,
  language: Name,
  is_wanted: pure fn(Name) -> Bool,
) -> List<Stretch> {
  claim every stretch in result {
    stretch.line.priority == priority
      and stretch.line.language == language
      and is_wanted(stretch.line.category)
  }

  var found = List<Stretch>(), walk = reports.all_by(it => it.waiting).under((priority, language))
  while walk.next() is some(row) {
    (_, _, category, place) = row.walk_key()
    if is_wanted(category) {
      found.push(stretch_at(Line { priority, language, category }, place, spells))
    }

    walk = reports
      .all_by(it => it.waiting)
      .under((priority, language))
      .after((priority, language, category))
  }

  found
}

// The first report that a search wanted, and the places of those that it passed over on the way.
pub data Search { found: (ReportId, Report)?, passed_over: List<Int> }

// Looks at the reports that stand behind the place `after`, as far as the end of the spell.
pub fn Stretch.search(
  self,
  after: Int,
  reports: Reports,
  spells: Spells,
  is_wanted: pure fn(Report) -> Bool,
) -> Search {
  claim if result.found is some((id, report)) {
    reports.row(id) == some(report) and stands_in(report, @line) and is_wanted(report)
  }

  end = spells.start_after(@start) else Int.max_value()
  var passed_over = List<Int>()
  for row in @line.walk_after(after, reports) {
    report = row.value()
    prove report.status is :waiting(_)
    prove report.category == @line.category
    prove report.language == @line.language
    prove stands_in(report, @line)
    if report.spot().place >= end { break }
    if is_wanted(report) { return Search { found: (row.key(), report), passed_over } }
    passed_over.push(report.spot().place)
  }

  Search { found: none, passed_over }
}

// The next stretch of the same line that isn't empty.
pub fn Stretch.following(self, reports: Reports, spells: Spells) -> Stretch? {
  claim if result is some(next) { next.line == @line }

  place = try @line.places_from(try spells.start_after(@start), 1, reports).pop()
  stretch_at(@line, place, spells)
}

pub type Reports = store.Table<ReportId, Report, store.InMemory, ReportIndexes>

pub data ReportIndexes {
  waiting: store.Index<WaitingKey>,   // by line, and then by place
  backlog: store.Index<(Name, Int)>,  // the same reports, by category and then by place
  // those that aren't acknowledged, by the name of the Progress and then by producer
  progress: store.Index<(Text, Name)>,
  dated: store.Index<(Name, Moment)>,  // those that are, by producer and then by time of decision
  undated: store.Index<Name>,          // or by producer alone, if they closed before PURGE
  appeals: store.Index<Name>,          // those whose appeal is undecided, by category
}

pub ReportIndexes is store.Indexes<ReportId, Report> {
  fn add_keys(edit self, id: ReportId, report: Report) {
    if not report.is_acknowledged {
      @progress.add((report.progress().name, id.0))
    } else if report.decided_at is some(time) {
      @dated.add((id.0, time))
    } else {
      @undated.add(id.0)
    }

    if report.is_appealed() and report.status is not :closed(_) { @appeals.add(report.category) }
    if report.status is :waiting(spot) {
      @waiting.add(line_of(report).key_at(spot.place))
      @backlog.add((report.category, spot.place))
    }
  }
}
