// The practice cases, whose answers are known, and how far each reviewer has got through them.
import server/store
import ./rejection { Rejection }
import ./terms { Case, Name, Post, Verdict }

pub data Practice { language: Name, category: Name, answer: Verdict, post: Post }

// The cases are numbered in the order that they were added.
data Entry { number: Int, practice: Practice }

data EntryIndexes { in_order: store.Index<(Name, Name, Int)> }

EntryIndexes is store.Indexes<Name, Entry> {
  fn add_keys(edit self, _key: Name, entry: Entry) {
    @in_order.add((entry.practice.language, entry.practice.category, entry.number))
  }
}

pub type PracticeSet {
  entries: store.Table<Name, Entry, store.InMemory, EntryIndexes> = store.Table(),
  // The number of the last case that was handed out, by reviewer, language and category.
  progress: store.Table<(Name, Name, Name), Int> = store.Table(),
  last_number: Int = 0,
}

pub PracticeSet is store.Tables

pub fn PracticeSet.new() -> PracticeSet { PracticeSet {} }

// Whether there's a practice case with this post, language and category, and this answer.
pub spec fn PracticeSet.has_case(self, case: Case, answer: Verdict) -> Bool {
  Case { language, category, post, .. } = case
  any key: Name {
    @entries.row(key)?.practice == some(Practice { language, category, answer, post })
  }
}

// Adding the same case again changes nothing.
pub fn PracticeSet.add(edit self, key: Name, practice: Practice, quota: Size) {
  claim if succeeds { @entries.row(key)?.practice == some(practice) }

  if @entries.get(key) is some(entry) {
    if entry.practice != practice { fail Rejection.conflict }
    return
  }

  if @entries.size() >= quota { fail Rejection.full }
  @last_number += 1
  @entries.insert(key, Entry { number: @last_number, practice })
}

pub fn PracticeSet.retire(edit self, key: Name) {
  if not @entries.has(key) { fail Rejection.missing }
  @entries.remove(key)
}

// Returns a case that's new to this reviewer and can pass for `real`, along with its answer.
pub fn PracticeSet.draw(edit self, reviewer: Name, real: Case) -> (Case, Verdict)? {
  // Only the post differs, so it costs the same, and nothing else gives it away.
  claim if result is some((case, _)) { case == Case { ..real, post: case.post } }
  claim if result is some((case, answer)) { (old self).has_case(case, answer) }

  key = (reviewer, real.language, real.category)
  last = (real.language, real.category, @progress.get(key) else 0)
  unseen = @entries.all_by(it => it.in_order).under((real.language, real.category)).after(last)
  entry = try unseen.limit(1).values().pop()
  @progress.put(key, entry.number)
  (Case { ..real, post: entry.practice.post }, entry.practice.answer)
}
