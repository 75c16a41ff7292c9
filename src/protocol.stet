// Parses a line into a request, and refuses one that's for another role. README.md lists them.
import ./access { Role }
import ./categories { Category, PanelSize, Percent, TotalWeight }
import ./practice { Practice }
import ./rejection { Rejection }
import ./reports { How }
import ./reviewers { Languages, Profile, Rank }
import ./terms { Age, Case, Name, Points, Post, ReportId, Urgency, Verdict }

pub type Request = query(Query) | command(Command) | purge(producer: Name, age: Age)

pub type Query =
  | categories
  | record(name: Name)
  | audit(id: ReportId)
  | stats
  | appeals
  | status(key: Name)
  | results
  | exposure

pub type Command =
  | set_category(name: Name, category: Category)
  | set_profile(name: Name, profile: Profile)
  | add_practice(key: Name, practice: Practice)
  | retire_practice(key: Name)
  | submit(key: Name, case: Case)
  | acknowledge(key: Name, how: How)
  | appeal(key: Name)
  | forget(key: Name)
  | fetch
  | answer(ticket: Text, verdict: Verdict)
  | pass(ticket: Text)

// A request has `words` arguments, with one space before each. A post takes the rest of the line.
table Verb   | role: Role | words: Size | ends_in_post: Bool {
  category   | :admin     | 5           | false
  categories | :admin     | 0           | false
  reviewer   | :admin     | 4           | false
  record     | :admin     | 1           | false
  practice   | :admin     | 5           | true
  retire     | :admin     | 1           | false
  audit      | :admin     | 2           | false
  stats      | :admin     | 0           | false
  appeals    | :admin     | 0           | false
  purge      | :admin     | 2           | false
  submit     | :producer  | 5           | true
  status     | :producer  | 1           | false
  results    | :producer  | 0           | false
  ack        | :producer  | 2           | false
  appeal     | :producer  | 1           | false
  forget     | :producer  | 1           | false
  fetch      | :reviewer  | 0           | false
  verdict    | :reviewer  | 2           | false
  pass       | :reviewer  | 1           | false
  exposure   | :reviewer  | 0           | false
}

// Returns the token of a connection's first line, or none if it's any other line.
pub fn parse_sign_in(line: [u8]) -> Str? { (try line.utf8()).strip_prefix("AUTH ") }

pub fn parse(role: Role, line: [u8]) -> Request {
  claim if succeeds and result is :command(:set_category(_, _) | :set_profile(_, _)) {
    role is :admin
  }

  claim if succeeds and result is :purge(_, _) { role is :admin }

  claim if succeeds and role is :reviewer {
    result is :query(:exposure) | :command(:fetch | :answer(_, _) | :pass(_))
  }

  (first, rest) = line.cut(' ')
  verb = parse_verb(first) else fail Rejection.unknown
  if verb.role != role { fail Rejection.forbidden }

  words = split_arguments(verb, rest)
  if words.size != verb.words { fail Rejection.args }

  match verb {
    :category => :command(:set_category(parse_name(words[0]), parse_category(words[1..])))
    :categories => :query(:categories)
    :reviewer => :command(:set_profile(parse_name(words[0]), parse_profile(words[1..])))
    :record => :query(:record(parse_name(words[0])))
    :practice => :command(:add_practice(parse_name(words[0]), parse_practice(words[1..])))
    :retire => :command(:retire_practice(parse_name(words[0])))
    :audit => :query(:audit((parse_name(words[0]), parse_name(words[1]))))
    :stats => :query(:stats)
    :appeals => :query(:appeals)
    :purge => :purge(parse_name(words[0]), parse_age(words[1]))
    :submit => :command(:submit(parse_name(words[0]), parse_case(words[1..])))
    :status => :query(:status(parse_name(words[0])))
    :results => :query(:results)
    :ack => :command(:acknowledge(parse_name(words[0]), parse_how(words[1])))
    :appeal => :command(:appeal(parse_name(words[0])))
    :forget => :command(:forget(parse_name(words[0])))
    :fetch => :command(:fetch)
    :verdict => :command(:answer(words[0], parse_verdict(words[1])))
    :pass => :command(:pass(words[0]))
    :exposure => :query(:exposure)
  }
}

fn split_arguments(verb: Verb, arguments: [u8]?) -> List<Str> {
  var words = List<Str>()
  bytes = arguments else return words
  var rest = bytes.utf8() else fail Rejection.bad
  while not (verb.ends_in_post and words.size == verb.words - 1) {
    (word, after) = rest.cut(' ')
    rest = after else break
    words.push(word)
  }

  words.push(rest)
  words
}

fn parse_verb(word: [u8]) -> Verb? {
  if not word.all(c => c is 'A'..='Z') { return none }
  Verb.from_name((try word.utf8()).lower_ascii())
}

fn parse_category(words: [Str]) -> Category {
  Category {
    cost: parse_points(words[0]),
    percent: Percent.of(parse_number(words[1])) else fail Rejection.bad,
    weight: TotalWeight.of(parse_number(words[2])) else fail Rejection.bad,
    panel: PanelSize.of(parse_number(words[3])) else fail Rejection.bad,
  }
}

fn parse_profile(words: [Str]) -> Profile {
  Profile {
    rank: Rank.from_name(words[0]) else fail Rejection.bad,
    allowance: parse_points(words[1]),
    languages: parse_languages(words[2]),
  }
}

fn parse_languages(word: Str) -> Languages {
  if word == "-" { return [] }
  Languages.of(word.split(',').list().map(language => parse_name(language))) else fail Rejection.bad
}

fn parse_practice(words: [Str]) -> Practice {
  Practice {
    language: parse_name(words[0]),
    category: parse_name(words[1]),
    answer: parse_verdict(words[2]),
    post: parse_post(words[3]),
  }
}

fn parse_case(words: [Str]) -> Case {
  Case {
    language: parse_name(words[0]),
    category: parse_name(words[1]),
    urgency: Urgency.from_name(words[2]) else fail Rejection.bad,
    post: parse_post(words[3]),
  }
}

fn parse_verdict(word: Str) -> Verdict { Verdict.from_name(word) else fail Rejection.bad }
fn parse_how(word: Str) -> How { How.from_name(word) else fail Rejection.bad }
fn parse_post(text: Str) -> Post { Post.of(text) else fail Rejection.bad }
fn parse_name(word: Str) -> Name { Name.of(word) else fail Rejection.bad }
fn parse_number(word: Str) -> Int { word.parse_digits(10) else fail Rejection.bad }
fn parse_points(word: Str) -> Points { Points.of(parse_number(word)) else fail Rejection.bad }
fn parse_age(word: Str) -> Age { Age.of(parse_number(word)) else fail Rejection.bad }
