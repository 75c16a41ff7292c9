// Only a closed report can be forgotten, so a server that had no memory left for reviewing would be
// stuck. New cases are refused while there's still enough to finish the old ones.
import server/config
import ./state { State }

// A full panel's verdicts under the longest names, and the report's share of their bookmarks.
const per_open_report = 4 << 10

// Acknowledging a report moves it to an index by time, where its names can't be stored as tightly.
const per_unacknowledged = 384

// The longest case in hand, a day's charges and a connection.
const per_reviewer = 20 << 10

// Requests that are under way, and the store's buffers.
const for_requests = 2 << 20

// The store counts the program's own code against the limit, and `has_memory_for_growth` leaves
// most of it out. Without this, a small server's writes fail before it sees that memory is short.
const for_code = 4 << 20

// Each practice case that's handed out is remembered, so practice stops before it would use what's
// needed. New reports stop this much sooner, so that it goes on when they have filled the server.
const for_practice = 512 << 10

// The memory that reviewing and acknowledging may yet need.
pub type Reserve { bytes: Int }

pub fn Reserve.new(state: State) -> Reserve {
  open_reports = state.reports.size() - state.count(:closed)
  bytes = open_reports * per_open_report
    + state.count_unacknowledged() * per_unacknowledged
    + state.reviewers.size() * per_reviewer
    + for_requests
    + for_code
  Reserve { bytes }
}

pub fn Reserve.leaves_room_for_practice(self) -> Bool { config.has_memory_for_growth(@bytes) }

// That's a new report, appeal or practice case.
pub fn Reserve.leaves_room_for_new_work(self) -> Bool {
  config.has_memory_for_growth(@bytes + for_practice)
}

// Each batch of a backlog or a purge waits for the disk, so they're large unless memory is short.
const large_batch = 512
const small_batch = 32

// The copies that a change makes of a report with a full panel, with plenty over.
const per_moved_report = 32 << 10

pub fn reports_per_batch() -> Size {
  has_room = config.has_memory_for_growth(large_batch * per_moved_report)
  if has_room { large_batch } else { small_batch }
}
