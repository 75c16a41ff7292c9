// The order of the queue. Waiting reports stand in lines, one for each priority, language and
// category, so that a reviewer's search passes over whole lines that they can't be handed. Setting
// the clock back starts new lines, so that each is in the order of its dates.
import server/store
import ./reports { Report }
import ./spells { Spells }
import ./terms { Name, ReportId, Urgency }

// Among equally urgent reports, those that have been started come first.
pub type Stage = escalated | started | fresh

pub fn stage_of(report: Report) -> Stage {
  if report.is_escalated { :escalated } else if report.is_fresh() { :fresh } else { :started }
}

// The lowest is served first. Bookmarks are saved under these numbers, so drop them if these
// change.
pub fn priority(urgency: Urgency, stage: Stage) -> Int {
  Int(urgency) * Stage.all.size + Int(stage)
}

// A priority, a language, a category, and the place where a spell starts.
pub type Line = (Int, Name, Name, Int)

// The line that a waiting report stands in.
pub fn line_of(report: Report, spells: Spells) -> Line {
  start = spells.start_of(report.spot().place)
  (priority(report.urgency, stage_of(report)), report.language, report.category, start)
}

pub type Reports = store.Table<ReportId, Report, store.InMemory, ReportIndexes>

pub data ReportIndexes {
  waiting: store.Index<(Int, Name, Name, Int)>,  // by line, and then by place
  backlog: store.Index<(Name, Int)>,             // the same reports, by category and then by place
  // those that aren't acknowledged, by the name of the Progress and then by producer
  progress: store.Index<(Text, Name)>,
  dated: store.Index<(Name, Moment)>,  // those that are, by producer and then by time of decision
  undated: store.Index<Name>,          // or by producer alone, if an earlier release closed them
  appeals: store.Index<Name>,          // those whose appeal is undecided, by category
}

pub ReportIndexes is store.Indexes<ReportId, Report> {
  fn add_keys(edit self, id: ReportId, report: Report) {
    if not report.is_acknowledged {
      @progress.add((report.progress().name, id.0))
    } else if report.decided_at is some(time) {
      @dated.add((id.0, time))
    } else {
      @undated.add(id.0)
    }

    if report.is_appealed() and report.status is not :closed(_) { @appeals.add(report.category) }
    if report.status is :waiting(spot) {
      @waiting.add(
        (priority(report.urgency, stage_of(report)), report.language, report.category, spot.place)
      )
      @backlog.add((report.category, spot.place))
    }
  }
}
