// The words that the other modules share. Each one's range is part of its type, so it's checked
// once, where it's read from a request or from the disk.

// The name of a person, a producer, a language or a category, or the key of a report.
pub type Name = Text where is_name(it)

fn is_name(text: Str) -> Bool {
  1 <= text.size <= 64
    and text.bytes.all(c => c is 'a'..='z' | 'A'..='Z' | '0'..='9' | '-' | '_' | '.' | '@')
}

// Exposure is measured in points.
pub type Points = Int where 0 <= it <= 1_000_000

pub type Verdict = keep | remove

// How much one reviewer's verdict counts.
pub const max_weight = 200
pub type Weight = Int where 0 <= it <= max_weight

// The most urgent comes first.
pub type Urgency = high | normal | low
