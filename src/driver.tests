// Runs requests as talk.stet does, but with no network or disk, and with a clock that tests set.
import ./access { Role, User }
import ./commands
import ./protocol
import ./queries
import ./state { State }
import ./terms { Name }

pub type Driver {
  pub state: State = State.new(),
  pub now: Moment = Moment.from_seconds(1_800_000_000),
}

// A spam report needs two newcomers who agree, and one of gore needs three.
pub fn Driver.new() -> Driver {
  var driver = Driver {}
  driver.setup("root", ["CATEGORY spam 0 66 200 3", "CATEGORY gore 10 75 300 5"])
  driver
}

fn role_of(name: Name) -> Role {
  match name {
    "root" => :admin
    "forum" | "chat" => :producer
    else => :reviewer
  }
}

pub fn Driver.send(edit self, name: Name, line: Str) -> Text {
  var draft = copy @state
  reply = respond(edit draft, User { role: role_of(name), name }, line, @now) catch e {
    return "ERR {e.name}"
  }

  @state = draft
  reply
}

fn respond(edit state: State, user: User, line: Str, now: Moment) -> Text {
  match protocol.parse(user.role, line) {
    :query(query) => queries.run(state, user.name, query)
    :command(command) => commands.run(edit state, user.name, command, now)
  }
}

pub fn Driver.setup(edit self, name: Name, lines: [Str]) {
  for line in lines { expect @send(name, line) == "OK" }
}
