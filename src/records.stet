// A reviewer's record on practice cases, and the weight that it earns.
import ./terms { Weight }

// Only recent results count, so nobody can coast on an old record or be stuck with one.
const max_results = 20

// Each result says whether the answer was right. The latest is last.
pub data Record { results: List<Bool> = [] } where results.size <= max_results

pub fn Record.right(self) -> Size { @results.count(is_right => is_right) }
pub fn Record.wrong(self) -> Size { @results.size - @right() }

pub fn Record.weight(self) -> Weight {
  // A newcomer weighs 100, and a perfect record 200.
  claim if @results.is_empty() { result == 100 }
  claim (result == 200) == (@results.count(is_right => is_right) == 20)

  // Someone whose full record is no better than guessing has no say.
  claim if @results.size == 20 {
    (result == 0) == (@results.count(is_right => is_right) <= 10)
  }

  max(100 + 5 * @right() - 15 * @wrong(), 0)
}

pub fn Record.add(edit self, is_right: Bool) {
  // A right answer never lowers a weight, and a wrong one never raises it.
  claim if is_right { @weight() >= (old self).weight() } else { @weight() <= (old self).weight() }

  if @results.size == max_results { _ = @results.remove(0) }
  @results.push(is_right)
}
