// A reviewer's record on practice cases, and the weight that it earns.
import ./terms { Weight }

// Only recent results count, so nobody can coast on an old record or be stuck with one.
const max_results = 20

// Each result says whether the answer was right. The latest is last.
pub data Record { results: List<Bool> = [] } where results.size <= max_results

pub fn Record.right(self) -> Size { @results.count(is_right => is_right) }
pub fn Record.wrong(self) -> Size { @results.size - @right() }

// README.md's formula, for claims. It shares nothing with `weight`.
pub spec fn Record.earned(self) -> Int {
  max(100 + @results.sum(is_right => if is_right { 5 } else { -15 }), 0)
}

// Whether this is `earlier` with one more result. Only the oldest leaves, and only a full record.
pub spec fn Record.follows(self, earlier: Record, is_right: Bool) -> Bool {
  kept = if earlier.results.size < 20 { earlier.results[..] } else { earlier.results[1..] }
  @results == kept + [is_right]
}

pub fn Record.weight(self) -> Weight {
  claim result == @earned()

  // A newcomer weighs 100, and a perfect record 200.
  claim if @results.is_empty() { result == 100 }
  claim (result == 200) == (@results.count(is_right => is_right) == 20)

  // Someone whose full record is no better than guessing has no say.
  claim if @results.size == 20 {
    (result == 0) == (@results.count(is_right => is_right) <= 10)
  }

  max(100 + 5 * @right() - 15 * @wrong(), 0)
}

pub fn Record.add(edit self, is_right: Bool) {
  claim @follows(old self, is_right)

  // A right answer never lowers a weight, and a wrong one never raises it.
  claim if is_right { @weight() >= (old self).weight() } else { @weight() <= (old self).weight() }

  if @results.size == max_results { _ = @results.remove(0) }
  @results.push(is_right)
}
