// A reviewer who is ahead of the others leaves a long line of reports that they've answered. A
// bookmark saves walking past those at each fetch. It hides nothing, since a report joins a line
// only at the back, and someone who has been asked about it stays so.
import server/store
import ./lines { Reports, Stretch }
import ./terms { Name }

// A bookmark exists only while it passes over this many waiting reports. So the memory that's kept
// back for those covers it, and it's gone before they are.
pub const min_passed_over = 4

pub type Bookmarks {
  // By stretch and reviewer, as `key_of` spells them out.
  places: store.Table<(Int, Name, Name, Int, Name), Int> = store.Table(),
}

pub Bookmarks is store.Tables

pub fn Bookmarks.new() -> Bookmarks { Bookmarks {} }

pub fn Bookmarks.size(self) -> Size { @places.size() }

// The place up to which the reviewer has been asked about every report in the stretch.
pub fn Bookmarks.get(self, stretch: Stretch, reviewer: Name) -> Int {
  @places.get(key_of(stretch, reviewer)) else stretch.start - 1
}

// `passed_over` is the places of the reports that follow the reviewer's bookmark, in order.
pub fn Bookmarks.advance(edit self, stretch: Stretch, reviewer: Name, passed_over: [Int]) {
  if passed_over.size >= min_passed_over {
    @places.put(key_of(stretch, reviewer), passed_over[passed_over.size - 1])
  }
}

// Drops the stretch's bookmarks that no longer pass over enough reports.
pub fn Bookmarks.drop_spent(edit self, stretch: Stretch, reports: Reports) {
  Stretch { line, start } = stretch
  marks = @places.all().under((line.priority, line.language, line.category, start)).to_list()
  if marks.is_empty() { return }

  places = line.places_from(start, min_passed_over, reports)
  for (key, last) in marks {
    if places.count(place => place <= last) < min_passed_over { @places.remove(key) }
  }
}

fn key_of(stretch: Stretch, reviewer: Name) -> (Int, Name, Name, Int, Name) {
  Stretch { line, start } = stretch
  (line.priority, line.language, line.category, start, reviewer)
}
