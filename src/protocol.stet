// Parses a line into a request, and refuses one that's for another role. README.md lists them.
import ./access { Role }
import ./categories { Category, PanelSize, Percent, TotalWeight }
import ./rejection { Rejection }
import ./terms { Name, Points }

pub type Request = query(Query) | command(Command)

pub type Query = categories

pub type Command = set_category(name: Name, category: Category)

// A request has `words` arguments, with one space before each.
table Verb   | role: Role | words: Size {
  category   | :admin     | 5
  categories | :admin     | 0
}

// Returns the token of a connection's first line, or none if it's any other line.
pub fn parse_sign_in(line: [u8]) -> Str? { (try line.utf8()).strip_prefix("AUTH ") }

pub fn parse(role: Role, line: [u8]) -> Request {
  (first, rest) = line.cut(' ')
  verb = parse_verb(first) else fail Rejection.unknown
  if verb.role != role { fail Rejection.forbidden }

  var words = List<Str>()
  if rest is some(bytes) {
    words = (bytes.utf8() else fail Rejection.bad).split(' ').list()
  }

  if words.size != verb.words { fail Rejection.args }

  match verb {
    :category => :command(:set_category(parse_name(words[0]), parse_category(words[1..])))
    :categories => :query(:categories)
  }
}

fn parse_verb(word: [u8]) -> Verb? {
  if not word.all(c => c is 'A'..='Z') { return none }
  Verb.from_name((try word.utf8()).lower_ascii())
}

fn parse_category(words: [Str]) -> Category {
  Category {
    cost: parse_points(words[0]),
    percent: Percent.of(parse_number(words[1])) else fail Rejection.bad,
    weight: TotalWeight.of(parse_number(words[2])) else fail Rejection.bad,
    panel: PanelSize.of(parse_number(words[3])) else fail Rejection.bad,
  }
}

fn parse_name(word: Str) -> Name { Name.of(word) else fail Rejection.bad }
fn parse_number(word: Str) -> Int { word.parse_digits(10) else fail Rejection.bad }
fn parse_points(word: Str) -> Points { Points.of(parse_number(word)) else fail Rejection.bad }
