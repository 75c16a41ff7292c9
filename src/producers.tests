import ./driver { Driver }

test "a report can be sent again, but not changed" {
  var server = Driver()
  server.setup("forum", ["SUBMIT p1 en spam low buy  now ", "SUBMIT p1 en spam low buy  now "])
  expect server.state.reports.size() == 1
  changed = each(
    "en spam low buy now",
    "de spam low buy  now ",
    "en gore low buy  now ",
    "en spam high buy  now ",
  )
  expect server.send("forum", "SUBMIT p1 {changed}") == "ERR conflict"
}

test "a producer sees only its own reports" {
  var server = Driver()
  server.setup("forum", ["SUBMIT p1 en spam low buy now"])
  expect server.send("forum", "STATUS p1") == "OK open"
  expect server.send("chat", "STATUS p1") == "ERR missing"
  expect server.send("ann", "STATUS p1") == "ERR forbidden"
  server.setup("chat", ["SUBMIT p1 de gore high etwas anderes"])
}

test "a malformed report is told why" {
  var server = Driver()
  for (report, reply) in [
    ("p1 en spam low", "ERR args"),
    ("p1 en spam low ", "ERR bad"),
    ("p/1 en spam low x", "ERR bad"),
    ("p1 en spam soon x", "ERR bad"),
    ("p1 en spam low a\rb", "ERR bad"),
    ("p1 en spam low {"x".repeat(4_001)}", "ERR bad"),
    ("p1 en jokes low x", "ERR no_category"),
    ("p1 en spam low {"é".repeat(2_000)}", "OK"),
  ] {
    expect server.send("forum", "SUBMIT {report}") == reply
  }
}

test "each producer has its own quota, which a retry doesn't use" {
  var server = Driver()
  case = Case { language: "en", category: "spam", urgency: :low, post: "x" }
  for _ in 0..2 {
    submit(edit server.state, ("forum", "p1"), case, server.now, quota: 1, has_room: true)
  }

  expect submit(
    edit server.state,
    ("forum", "p2"),
    case,
    server.now,
    quota: 1,
    has_room: true,
  ) fails :full
  submit(edit server.state, ("chat", "p2"), case, server.now, quota: 1, has_room: true)
}

test "while memory is short, only a new report or practice case is refused for it" {
  var server = Driver()
  (name, line): (Name, Str) =
    each(("forum", "SUBMIT KEY en spam low x"), ("root", "PRACTICE KEY en spam keep x"))
  server.setup(name, [line.replace("KEY", "a")])
  server.has_room = false
  expect server.send(name, line.replace("KEY", "b")) == "ERR full"
  expect server.send(name, line.replace("KEY", "a")) == "OK"
  expect server.send(name, line.replace("KEY", "a") + "y") == "ERR conflict"
  expect server.send(name, line.replace("KEY", "b").replace("spam", "jokes")) == "ERR no_category"
}

test "a producer collects its results, and forgets them to make room" {
  var server = Driver()
  server.setup("forum", ["SUBMIT p1 en spam high 1", "SUBMIT p2 en spam low 2"])
  for name in ["ann", "bo"] { expect server.review(name, "keep") == "1" }
  expect server.send("forum", "RESULTS") == "OK 1\np1 closed keep agreement"
  expect server.send("chat", "RESULTS") == "OK 0"
  expect server.send("chat", "FORGET p1") == "ERR missing"
  expect server.send("forum", "FORGET p2") == "ERR open"

  server.setup("forum", ["FORGET p1"])
  expect server.send("forum", "RESULTS") == "OK 0"
  expect server.send("forum", "STATUS p1") == "ERR missing"
  expect server.state.posts.size() == 1
}

test "results come a hundred at a time" {
  var server = Driver()
  for n in 0..101 {
    server.setup("forum", ["SUBMIT p{n} en spam high x"])
    expect server.review("ann", "keep") == server.review("bo", "keep")
  }

  expect server.send("forum", "RESULTS").lines().size == 1 + 100
}
