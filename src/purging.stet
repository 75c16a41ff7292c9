// Clears out a producer's old closed reports. A request may delete more than one change has memory
// for, so it's done in batches. Only acknowledged reports go, or a decision could be missed.
import ./state { State }
import ./terms { Age, Name, ReportId }

data Candidate { id: ReportId, decided_at: Moment }

// Deletes up to `size` of the producer's reports that were decided at least `age` seconds ago, the
// longest closed first. Returns how many.
pub fn purge_batch(edit state: State, producer: Name, age: Age, size: Size, now: Moment) -> Size {
  for count in 0..size {
    oldest = longest_closed(state, producer) else return count

    // An age of 0 takes any, even if the clock has been set back since its decision.
    if age > 0 and now - oldest.decided_at < 1s * age { return count }
    state.reports.remove(oldest.id)
    state.posts.remove(oldest.id)
  }

  size
}

// The undated reports needn't be the oldest, since the clock may have been set back.
fn longest_closed(state: State, producer: Name) -> Candidate? {
  dated = state.reports.all_by(it => it.dated).under(producer).limit(1).keys()
  undated = state.reports.all_with_key(it => it.undated, producer).limit(1).keys()
  candidates = (undated + dated).map(id => Candidate { id, decided_at: decided_at(state, id) })
  candidates.min_by(candidate => candidate.decided_at)
}

fn decided_at(state: State, id: ReportId) -> Moment {
  state.report(id).decided_at else state.first_opened else panic("main notes the first opening")
}
