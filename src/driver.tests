// Runs requests as requests.stet does, but with no network or disk, and with a clock that tests
// set.
import random
import server/saved_state
import ./access { Role, User }
import ./backlog { Backlog }
import ./commands { Context }
import ./protocol
import ./purging
import ./queries
import ./rejection { Rejection }
import ./reviewing { Offer }
import ./state { State }
import ./terms { Name }

pub const reports_per_batch = 2  // so that a few reports need several

pub type Driver {
  pub state: State = State.new(),
  pub now: Moment = Moment.from_seconds(1_800_000_000),
  pub is_practice_turn: Bool = false,
  pub rng: random.Rng = random.new(0),
  pub has_room: Bool = true,
  pub max_purged: Size = 1_000,
  pub max_batches: Size = 1_000,  // With fewer, a CATEGORY is cut short, as by a crash.
}

// A spam report needs two newcomers who agree, and one of gore needs three.
pub fn Driver.new() -> Driver {
  var driver = Driver {}
  driver.setup("root", ["CATEGORY spam 0 66 200 3", "CATEGORY gore 10 75 300 5"])
  for name in ["ann", "bo", "cy", "di"] { driver.setup("root", ["REVIEWER {name} regular 100 en"]) }
  driver.setup("root", ["REVIEWER sam senior 100 en"])
  driver
}

// Returns a server with these reports waiting in a category v, which has these numbers. Each post
// is its report's key. Ann, bo and cy are regular reviewers, and sam and tia are seniors.
pub fn with_reports(numbers: Str, keys: [Str]) -> Driver {
  var server = Driver {}
  server.setup("root", ["CATEGORY v {numbers}"])
  for name in ["ann", "bo", "cy"] { server.setup("root", ["REVIEWER {name} regular 1000 en"]) }
  for name in ["sam", "tia"] { server.setup("root", ["REVIEWER {name} senior 1000 en"]) }
  for key in keys { server.setup("forum", ["SUBMIT {key} en v normal {key}"]) }
  server
}

// A category's numbers, by which a case costs 10 and one newcomer's verdict closes it.
pub const one_verdict: Str = "10 75 100 3"

fn role_of(name: Name) -> Role {
  match name {
    "root" => :admin
    "forum" | "chat" => :producer
    else => :reviewer
  }
}

// A reviewer's ticket is always their name.
pub fn Driver.send(edit self, name: Name, line: Str) -> Text {
  var draft = copy @state
  reply = @respond(edit draft, User { role: role_of(name), name }, line) catch e {
    return "ERR {e.name}"
  }

  expect @broken_rule(draft) is none
  @state = draft
  reply
}

// Whether `State.rules` would let this edit of the server's state be saved.
pub fn Driver.allows(self, make_edit: fn(edit State) fails Rejection) -> Bool {
  var draft = copy @state
  make_edit(edit draft)
  @broken_rule(draft) is none
}

fn Driver.broken_rule(self, draft: State) -> Text? {
  var tx = saved_state.fake_tx("", @now)
  saved_state.run_rules(@state, draft, edit tx)
  tx.broken_rule.map(rule => "{rule}")
}

fn Driver.respond(edit self, edit state: State, user: User, line: Str) -> Text {
  match protocol.parse(user.role, line) {
    :query(query) => queries.run(state, user.name, query, @now)
    :command(command) => {
      offer = Offer {
        ticket: user.name,
        hold_time: 10m,
        is_practice_turn: @is_practice_turn,
        luck: @rng.below(1 << 48),
      }

      context = Context { caller: user.name, now: @now, offer, has_room: @has_room }
      reply = commands.run(edit state, command, context)
      if command is :set_category(name, _) { @sort_backlog(edit state, name) }
      reply
    }
    :purge(producer, age) =>
      "OK {purging.purge_batch(edit state, producer, age, @max_purged, @now)}"
  }
}

fn Driver.sort_backlog(self, edit state: State, category: Name) {
  var left = Backlog { category, through: state.last_place }
  for _ in 0..@max_batches {
    left.after = backlog.sort_batch(edit state, left, reports_per_batch, @now) else return
  }
}

pub fn Driver.setup(edit self, name: Name, lines: [Str]) {
  for line in lines { expect @send(name, line) == "OK" }
}

// Fetches a case, gives this verdict on it, and returns its post.
pub fn Driver.review(edit self, name: Name, verdict: Str) -> Text {
  words = @send(name, "FETCH").split(' ').list().map(word => "{word}")
  expect words[1] == "case"
  @setup(name, ["VERDICT {name} {verdict}"])
  words[6..].join(" ")
}
