// Work that may need more memory than one change has, and so is saved a batch at a time. Other
// requests go on between the batches.
import server/rules
import ./backlog { Backlog }
import ./headroom
import ./purging
import ./reviewing
import ./state { database }
import ./terms { Age, Name }

const max_purged = 1_000  // by one request

pub fn sort_backlog(category: Name) {
  var left = Backlog { category, through: database.state().last_place }
  loop {
    size = headroom.reports_per_batch()
    left.after = database.change(rules.no_caller(), (state, tx) => {
      tx.allow_when_full()
      backlog.sort_batch(edit state, left, size, tx.now)
    }) else return
  }
}

// Returns how many reports it deleted.
pub fn purge(producer: Name, age: Age) -> Size {
  var total = 0
  while total < max_purged {
    size = min(headroom.reports_per_batch(), max_purged - total)
    count = database.change(rules.no_caller(), (state, tx) => {
      tx.allow_when_full()
      purging.purge_batch(edit state, producer, age, size, tx.now)
    })

    total += count
    if count < size { break }
  }

  total
}

// A command first ends every late hold. If that took more memory than there is, so would every
// command after it, so most of a large number are ended beforehand, in changes of their own.
pub fn end_most_late_holds() {
  while reviewing.has_many_late_holds(database.state(), Clock.now()) {
    database.change(rules.no_caller(), (state, tx) => {
      tx.allow_when_full()
      reviewing.end_batch_of_late_holds(edit state, tx.now)
    })
  }
}
