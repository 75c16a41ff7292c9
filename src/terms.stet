// The words that the other modules share. Each one's range is part of its type, so it's checked
// once, where it's read from a request or from the disk.

// The name of a person, a producer, a language or a category, or the key of a report.
pub type Name = Text where is_name(it)

fn is_name(text: Str) -> Bool {
  1 <= text.size <= 64
    and text.bytes.all(c => c is 'a'..='z' | 'A'..='Z' | '0'..='9' | '-' | '_' | '.' | '@')
}

// Exposure is measured in points.
pub type Points = Int where 0 <= it <= 1_000_000

// How long ago a report was decided, in seconds.
pub type Age = Int where 0 <= it <= 100_000_000

pub type Verdict = keep | remove

// How much one reviewer's verdict counts.
pub const max_weight = 200
pub type Weight = Int where 0 <= it <= max_weight

// The most urgent comes first. Once a report has waited for its next reviewer as long as its
// patience, seniors are offered it too, since there may be nobody else left who can take it.
pub table Urgency | patience: Duration {
  high            | 15m
  normal          | 4h
  low             | 24h
}

// Each producer chooses the keys of its own reports.
pub type ReportId = (Name, Name)

// The text of a reported post. With a control character, it could pass for a second reply.
pub type Post = Text where is_post(it)

fn is_post(text: Str) -> Bool {
  1 <= text.size <= 4_000 and text.chars.all(c => Int(c) is not 0..=31 | 127..=159)
}

// What a producer reports, which is also all that a reviewer is shown.
pub data Case { language: Name, category: Name, urgency: Urgency, post: Post }
