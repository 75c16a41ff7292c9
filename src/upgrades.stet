// What older data lacks, and what's done about it. Each kind is named for the change that it's from
// before, and the oldest comes first.
//
// - Before backlogs were sorted, a CATEGORY left its waiting reports' statuses as they were. They
//   stay so until it's sent again, and meanwhile dispatch.stet keeps regular reviewers from those
//   that need a senior.
// - Before appeals, no report was appealed or acknowledged, and there were no totals. The fields'
//   defaults say just that.
// - Before PURGE, a decision had no date. `date_old_decisions` saves one date for them all, so no
//   row is rewritten. They're in the `undated` index once they've been acknowledged.
// - Before bookmarks were dropped, they were kept for good. That table is removed as the data
//   opens, and reviewers make new ones as they fetch.
// - Before practice was shuffled, only the number of a reviewer's last case was saved.
//   `PracticeSet.had_in_order` keeps it, and every case up to it counts as had.
// - Before spells, nothing recorded where the clock went back. `divide_queue_into_spells` works
//   that out from the reports that are waiting.
part of state

// Main calls this before it listens. It writes only if something is lacking, so later starts work
// with a full disk.
pub fn upgrade_saved_data() {
  if not database.state().needs_upgrade() { return }
  database.change(rules.no_caller(), (state, tx) => {
    tx.allow_when_full()
    state.upgrade(tx.now)
  })
}

pub fn State.needs_upgrade(self) -> Bool { @first_opened is none or @has_queue_without_spells() }

pub fn State.upgrade(edit self, now: Moment) {
  claim @first_opened == some(old @first_opened else now)

  @date_old_decisions(now)
  if @has_queue_without_spells() { @divide_queue_into_spells() }
}

// They count as decided when a release with PURGE first opens the data.
fn State.date_old_decisions(edit self, now: Moment) {
  if @first_opened is none { @first_opened = now }
}

// Every spot is noted as it's given out, so only older data has a waiting report and no note.
fn State.has_queue_without_spells(self) -> Bool {
  not @spells.has_noted_any() and @reports.all_by(it => it.backlog).count() > 0
}

fn State.divide_queue_into_spells(edit self) {
  spots = @reports.all_by(it => it.backlog).map(row => row.read(report => report.spot()))
  for spot in spots.sorted_by(spot => spot.place) { @spells.note(spot) }
}
