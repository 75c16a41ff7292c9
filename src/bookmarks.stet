// A reviewer who is ahead of the others leaves a long line of reports that they've answered. A
// bookmark saves walking past those at each fetch. It hides nothing, since a report joins a line
// only at the back, and someone who has been asked about it stays so.
import server/store
import ./lines { Line, Reports }
import ./terms { Name }

// A bookmark exists only while it passes over this many waiting reports. So the memory that's kept
// back for those covers it, and it's gone before they are.
pub const min_passed_over = 4

pub type Bookmarks {
  // For a line and a reviewer, the place up to which they've been asked about every report.
  places: store.Table<(Int, Name, Name, Int, Name), Int> = store.Table(),
}

pub Bookmarks is store.Tables

pub fn Bookmarks.new() -> Bookmarks { Bookmarks {} }

pub fn Bookmarks.size(self) -> Size { @places.size() }

pub fn Bookmarks.get(self, line: Line, reviewer: Name) -> Int {
  @places.get((line.0, line.1, line.2, line.3, reviewer)) else line.3 - 1
}

// `passed_over` is the places of the reports that follow the reviewer's bookmark, in order.
pub fn Bookmarks.advance(edit self, line: Line, reviewer: Name, passed_over: [Int]) {
  if passed_over.size >= min_passed_over {
    @places.put((line.0, line.1, line.2, line.3, reviewer), passed_over[passed_over.size - 1])
  }
}

// Call this whenever a report has left the line.
pub fn Bookmarks.drop_spent(edit self, line: Line, reports: Reports) {
  marks = @places.all().under(line).to_list()
  if marks.is_empty() { return }

  waiting = reports.all_by(it => it.waiting).under((line.0, line.1, line.2)).from(line)
  places = waiting.limit(min_passed_over).map(row => row.walk_key().3)
  for (key, last) in marks {
    if places.count(place => place <= last) < min_passed_over { @places.remove(key) }
  }
}
