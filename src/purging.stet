// Clears out a producer's old closed reports. A request may delete more than one change has memory
// for, so it's done in batches. Only acknowledged reports go, or a decision could be missed.
import ./promises/acknowledgements { is_result }
import ./promises/ages { has_none_before, is_due, is_untouched, only_purges, settled_at }
import ./promises/closing { is_closed }
import ./promises/validity { is_valid }
import ./state { State }
import ./terms { Age, Name, ReportId }

data Candidate { id: ReportId, decided_at: Moment }

// Deletes up to `size` of the producer's reports that were decided at least `age` seconds ago, the
// longest closed first. Returns how many.
pub fn purge_batch(edit state: State, producer: Name, age: Age, size: Size, now: Moment) -> Size {
  claim if is_valid(old state) { is_valid(state) }
  claim only_purges(old state, state, producer, age, now)
  claim result <= size, result == (old state).reports.count_in(:all) - state.reports.count_in(:all)
  claim result == size or every id: ReportId { not is_due(state, producer, id, age, now) }

  // No work is lost, no decision is missed, and no other producer is affected.
  claim every id: ReportId {
    if not is_closed(old state, id) or is_result(old state, id) or id.0 != producer {
      is_untouched(old state, state, id)
    }
  }

  claim identical(state.categories, (old state).categories)
  claim identical(state.appeal_totals, (old state).appeal_totals)
  claim identical(state.reviewers, (old state).reviewers)
  claim state.first_opened == (old state).first_opened

  for count in 0..size {
    oldest = longest_closed(state, producer) else return count

    // An age of 0 takes any, even if the clock has been set back since its decision.
    if age > 0 and now - oldest.decided_at < 1s * age { return count }
    state.reports.remove(oldest.id)
    state.posts.remove(oldest.id)
  }

  size
}

// The undated reports needn't be the oldest, since the clock may have been set back.
fn longest_closed(state: State, producer: Name) -> Candidate? {
  claim match result {
    some(oldest) => settled_at(state, producer, oldest.id) == some(oldest.decided_at)
      and has_none_before(state, producer, oldest.decided_at)
    none => every id: ReportId { settled_at(state, producer, id) is none }
  }

  dated = first_dated(state, producer)
  undated = first_undated(state, producer) else return dated
  if dated is some(first) and first.decided_at < undated.decided_at { first } else { undated }
}

fn first_dated(state: State, producer: Name) -> Candidate? {
  claim if result is some(first) {
    settled_at(state, producer, first.id) == some(first.decided_at)
  }

  claim every id: ReportId {
    if id.0 == producer
        and state.reports.row(id) is some(report)
        and report.is_acknowledged
        and report.decided_at is some(time) {
      result is some(first) and first.decided_at <= time
    }
  }

  ids = state.reports.all_by(it => it.dated).under(producer).limit(1).keys()
  id = try ids.first()
  Candidate { id, decided_at: state.report(id).decided_at else panic("it's indexed by that time") }
}

fn first_undated(state: State, producer: Name) -> Candidate? {
  claim if result is some(first) {
    settled_at(state, producer, first.id) == some(first.decided_at)
      and state.first_opened == some(first.decided_at)
  }

  claim every id: ReportId {
    if id.0 == producer
        and state.reports.row(id) is some(report)
        and report.is_acknowledged
        and report.decided_at is none {
      result is not none
    }
  }

  ids = state.reports.all_with_key(it => it.undated, producer).limit(1).keys()
  id = try ids.first()
  Candidate { id, decided_at: state.first_opened else panic("the upgrade at startup sets it") }
}
