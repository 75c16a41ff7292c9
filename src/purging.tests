import ./driver { Driver, one_verdict, with_reports }
import ./reports

fn Driver.close(edit self, producer: Name, key: Str) {
  @setup(producer, ["SUBMIT {key} en v normal {key}"])
  expect @review("ann", "keep") == key
}

fn Driver.settle(edit self, producer: Name, keys: [Str]) {
  for key in keys {
    @close(producer, key)
    @setup(producer, ["ACK {key} agreement"])
  }
}

test "one producer's settled reports go, and their keys can be used again" {
  var server = with_reports(one_verdict, [])
  server.settle("forum", ["a", "b"])
  server.settle("chat", ["a"])
  for reply in ["OK 2", "OK 0"] { expect server.send("root", "PURGE forum 0") == reply }
  for line in ["STATUS a", "APPEAL a"] { expect server.send("forum", line) == "ERR missing" }
  expect server.send("root", "AUDIT forum a") == "ERR missing"
  expect server.state.posts.all().keys() == [("chat", "a")]
  expect server.send("chat", "STATUS a") == "OK closed keep agreement"
  expect server.send("root", "STATS") == "OK 0 0 1"
  expect server.send("ann", "EXPOSURE") == "OK 30 1000"

  server.setup("forum", ["SUBMIT a en v normal another"])
  expect server.review("ann", "keep") == "another"
}

test "a report that's appealed, passed, in hand or waiting stays" {
  var server = with_reports(one_verdict, [])
  server.settle("forum", ["a"])
  server.setup("forum", ["APPEAL a", "SUBMIT b en v normal b"])
  expect server.send("ann", "FETCH").ends_with(" b")
  server.setup("ann", ["PASS ann"])
  server.setup("forum", ["SUBMIT c en v normal c", "SUBMIT d en v normal d"])
  expect server.send("ann", "FETCH").ends_with(" c")

  expect server.send("root", "PURGE forum 0") == "OK 0"
  expect server.send("root", "STATS") == "OK 3 1 0"
  server.setup("ann", ["VERDICT ann keep"])
  expect server.send("sam", "FETCH").ends_with(" a")
}

test "a decided appeal starts the age again, and an ACK doesn't" {
  var server = with_reports(one_verdict, [])
  server.settle("forum", ["a", "b"])
  server.now += 10s
  server.setup("forum", ["APPEAL a"])
  expect server.review("sam", "remove") == "a"
  server.setup("forum", ["ACK a overturned", "ACK b agreement"])

  expect server.send("root", "PURGE forum 8") == "OK 1"
  expect server.send("forum", "STATUS b") == "ERR missing"
  expect server.send("root", "PURGE forum 0") == "OK 1"
  expect server.send("root", "APPEALS") == "OK 1\nv 0 0 1"
}

test "a result that hasn't been acknowledged stays, however old, and holds up no other" {
  var server = with_reports(one_verdict, [])
  server.close("forum", "unread")
  server.settle("forum", ["appealed"])
  server.setup("forum", ["APPEAL appealed"])
  expect server.review("sam", "remove") == "appealed"
  server.now += 1s
  server.settle("forum", ["read"])
  server.now += 24h

  expect server.send("root", "PURGE forum {each(0, 60)}") == "OK 1"
  expect server.send("forum", "RESULTS")
    == "OK 2\nappealed closed remove overturned\nunread closed keep agreement"
  server.setup("forum", ["ACK unread agreement"])
  expect server.send("root", "PURGE forum 86400") == "OK 1"
}

test "a report goes once it's exactly as old as asked, counting from its decision" {
  var server = with_reports(one_verdict, [])
  age = each(1, 100_000_000)
  server.setup("forum", ["SUBMIT a en v normal a"])
  server.now += 1h
  server.settle("forum", ["a"])
  server.now += 1s * age - 1ms
  expect server.send("root", "PURGE forum {age}") == "OK 0"
  server.now += 1ms
  expect server.send("root", "PURGE forum {age}") == "OK 1"
}

test "only an age of 0 takes a report whose decision is in the future" {
  var server = with_reports(one_verdict, [])
  server.settle("forum", ["a"])
  server.now -= 1h
  expect server.send("root", "PURGE forum 1") == "OK 0"
  expect server.send("root", "PURGE forum 0") == "OK 1"
}

test "a hold that has run out is left for the next write" {
  var server = with_reports(one_verdict, [])
  server.settle("forum", ["a"])
  server.setup("forum", ["SUBMIT b en v normal b"])
  expect server.send("ann", "FETCH").ends_with(" b")
  held = server.state.report(("forum", "b"))
  server.now += 10m
  expect server.send("root", "PURGE forum 0") == "OK 1"
  expect server.state.report(("forum", "b")) == held
  expect server.send("ann", "VERDICT ann keep") == "ERR ticket"
}

test "only an administrator purges, by a whole number of seconds" {
  var server = with_reports(one_verdict, [])
  server.settle("forum", ["a"])
  for name in ["forum", "ann"] { expect server.send(name, "PURGE forum 0") == "ERR forbidden" }
  for (request, reply) in [
    ("forum", "ERR args"),
    ("forum 0 0", "ERR args"),
    ("forum -1", "ERR bad"),
    ("forum +1", "ERR bad"),
    ("forum 1.5", "ERR bad"),
    ("forum ", "ERR bad"),
    ("forum 30d", "ERR bad"),
    ("forum 100000001", "ERR bad"),
    ("for/um 0", "ERR bad"),
    ("forum 100000000", "OK 0"),
    ("nobody 0", "OK 0"),
    ("for 0", "OK 0"),
  ] {
    expect server.send("root", "PURGE {request}") == reply
  }

  expect server.send("root", "STATS") == "OK 0 0 1"
}

// ## Older data

// Leaves the server as if its reports were from before PURGE, and it had just started.
fn Driver.upgrade(edit self) {
  for (id, report) in @state.reports.all().to_list() {
    @state.reports.put(id, reports.undated(report))
  }

  @state.upgrade(@now)
}

test "a report from before PURGE counts as decided when the data was first opened" {
  var server = with_reports(one_verdict, [])
  server.settle("forum", ["a"])
  server.settle("chat", ["a"])
  server.close("forum", "unread")
  server.now += 10s
  server.upgrade()
  expect server.send("root", "PURGE forum 8") == "OK 0"

  server.now += 8s
  server.state.upgrade(server.now)
  expect server.send("root", "PURGE forum 9") == "OK 0"
  expect server.send("root", "PURGE forum 8") == "OK 1"
  expect server.send("root", "STATS") == "OK 0 0 2"
  server.setup("forum", ["ACK unread agreement"])
  expect server.send("root", "PURGE forum 8") == "OK 1"
}

test "a report from before PURGE takes its turn by that time, even if the clock goes back" {
  var server = with_reports(one_verdict, [])
  server.settle("forum", ["old"])
  server.upgrade()
  server.now -= 1h
  server.settle("forum", ["set-back"])
  server.now += 2h
  server.settle("forum", ["new"])

  server.max_purged = 1
  for key in ["set-back", "old", "new"] {
    expect server.send("root", "PURGE forum 0") == "OK 1"
    expect server.send("forum", "STATUS {key}") == "ERR missing"
  }
}
