// The practice cases, whose answers are known, and which of them each reviewer has had.
import server/store
import ./rejection { Rejection }
import ./terms { Case, Name, Post, Verdict }

pub data Practice { language: Name, category: Name, answer: Verdict, post: Post }

// The cases are numbered in the order that they were added.
data Entry { number: Int, practice: Practice }

data EntryIndexes { in_order: store.Index<(Name, Name, Int)> }

EntryIndexes is store.Indexes<Name, Entry> {
  fn add_keys(edit self, _key: Name, entry: Entry) {
    @in_order.add((entry.practice.language, entry.practice.category, entry.number))
  }
}

pub type PracticeSet {
  entries: store.Table<Name, Entry, store.InMemory, EntryIndexes> = store.Table(),
  // By language, category, reviewer and number. A case's rows go when it's retired.
  had: store.Table<(Name, Name, Name, Int), ()> = store.Table(),
  // Only data from before practice was shuffled has these rows. See `PracticeSet.last_in_order`.
  had_in_order: store.Table<(Name, Name, Name), Int> = store.Table(),
  last_number: Int = 0,
}

pub PracticeSet is store.Tables { had_in_order as "progress" }

pub fn PracticeSet.new() -> PracticeSet { PracticeSet {} }

// Whether there's a practice case with this post, language and category, and this answer.
pub spec fn PracticeSet.has_case(self, case: Case, answer: Verdict) -> Bool {
  Case { language, category, post, .. } = case
  any key: Name {
    @entries.row(key)?.practice == some(Practice { language, category, answer, post })
  }
}

// Whether this reviewer is remembered to have been handed this case, in order or at random.
spec fn PracticeSet.remembers(self, reviewer: Name, entry: Entry) -> Bool {
  Practice { language, category, .. } = entry.practice
  entry.number <= (@had_in_order.row((reviewer, language, category)) else 0)
    or @had.row((language, category, reviewer, entry.number)) is not none
}

// Adding the same case again changes nothing.
pub fn PracticeSet.add(edit self, key: Name, practice: Practice, quota: Size, has_room: Bool) {
  claim if succeeds { @entries.row(key)?.practice == some(practice) }

  if @entries.get(key) is some(entry) {
    if entry.practice != practice { fail Rejection.conflict }
    return
  }

  if not has_room or @entries.size() >= quota { fail Rejection.full }
  @last_number += 1
  @entries.insert(key, Entry { number: @last_number, practice })
}

pub fn PracticeSet.retire(edit self, key: Name) {
  Entry { number, practice } = @entries.get(key) else fail Rejection.missing
  Practice { language, category, .. } = practice
  @entries.remove(key)

  var next = @had.all().under((language, category)).limit(1).keys().pop()
  while next is some((_, _, reviewer, _)) {
    @had.remove((language, category, reviewer, number))
    rest = @had.all().under((language, category)).after((language, category, reviewer))
    next = rest.limit(1).keys().pop()
  }
}

// Returns a case that's new to this reviewer and can pass for `real`, along with its answer. If
// `luck` is random, so is the case.
pub fn PracticeSet.draw(edit self, reviewer: Name, real: Case, luck: Size) -> (Case, Verdict)? {
  // Only the post differs, so it costs the same, and nothing else gives it away.
  claim if result is some((case, _)) { case == Case { ..real, post: case.post } }
  claim if result is some((case, answer)) { (old self).has_case(case, answer) }

  // It's one that they hadn't had, and from now on they have.
  claim if result is some((case, _)) {
    any key: Name {
      @entries.row(key) is some(entry)
        and entry.practice.post == case.post
        and not (old self).remembers(reviewer, entry)
        and @remembers(reviewer, entry)
    }
  }

  claim every name: Name {
    every entry: Entry {
      if (old self).remembers(name, entry) { @remembers(name, entry) }
    }
  }

  Case { language, category, .. } = real
  number = try @pick_unseen(reviewer, language, category, luck)
  found = @entries.all_with_key(it => it.in_order, (language, category, number))
  (key, entry) = found.to_list().pop() else panic("that number was counted")
  @had.insert((language, category, reviewer, number), ())  // This panics if they've had it.
  prove @entries.row(key) == some(entry)
  (Case { ..real, post: entry.practice.post }, entry.practice.answer)
}

// Returns the number of one of the cases that the reviewer hasn't had. The tables count a range
// without walking it, so this is quick however many they have.
fn PracticeSet.pick_unseen(
  self,
  reviewer: Name,
  language: Name,
  category: Name,
  luck: Size,
) -> Int? {
  claim if result is some(number) {
    number > (@had_in_order.row((reviewer, language, category)) else 0)
  }

  done = @last_in_order(reviewer, language, category)
  unseen = @count_unseen(reviewer, language, category, done, @last_number)
  if unseen == 0 { return none }

  // The one that's picked has `rank` others before it. Its number is over `low`, and up to `high`.
  rank = luck % unseen
  var low = done, high = @last_number
  while high - low > 1 {
    middle = (low + high) / 2
    earlier = @count_unseen(reviewer, language, category, done, middle)
    if earlier > rank { high = middle } else { low = middle }
  }

  low + 1
}

// The reviewer had every case up to this number before practice was shuffled, so `had` has only
// later ones. It's 0 for anyone who had none.
fn PracticeSet.last_in_order(self, reviewer: Name, language: Name, category: Name) -> Int {
  @had_in_order.get((reviewer, language, category)) else 0
}

// This counts only the cases whose number is over `done`, and at most `last`.
fn PracticeSet.count_unseen(
  self,
  reviewer: Name,
  language: Name,
  category: Name,
  done: Int,
  last: Int,
) -> Int {
  cases = @entries.all_by(it => it.in_order).after((language, category, done))
  seen = @had.all().under((language, category, reviewer))
  cases.through((language, category, last)).count()
    - seen.through((language, category, reviewer, last)).count()
}
