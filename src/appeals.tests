import ./driver { Driver, one_verdict, with_reports }

// Returns a server where ann's `keep` has closed each of these reports.
fn with_kept(keys: [Str]) -> Driver {
  var server = with_reports(one_verdict, keys)
  for key in keys { expect server.review("ann", "keep") == key }
  server
}

test "a senior who hasn't judged a report can overturn it, once" {
  var server = with_reports(one_verdict, ["a"])
  expect server.review("ann", "remove") == "a"
  server.setup("forum", ["APPEAL a", "APPEAL a"])
  for _ in ["waiting", "in hand"] {
    expect server.send("forum", "STATUS a") == "OK appealed"
    expect server.send("root", "STATS") == "OK 0 1 0"
    expect server.send("forum", "RESULTS") == "OK 0"
    expect server.send("forum", "FORGET a") == "ERR open"
    expect server.send("root", "AUDIT forum a") == "ERR open"
    expect server.send("bo", "FETCH") == "OK none"
    expect server.send("sam", "FETCH") == "OK case sam en v normal a"
    server.setup("forum", ["APPEAL a", "SUBMIT a en v normal a"])
  }

  expect server.send("sam", "EXPOSURE") == "OK 10 1000"
  server.setup("sam", ["VERDICT sam keep"])
  expect server.send("forum", "STATUS a") == "OK closed keep overturned"
  expect server.send("root", "AUDIT forum a") == "OK 2\nann remove 100\nsam keep appeal"
  expect server.send("forum", "APPEAL a") == "ERR final"
  expect server.send("root", "RECORD ann") == "OK 100 0 0 10 regular 1000 en"
}

test "a senior doesn't hear an appeal against their own decision" {
  var server = with_reports(one_verdict, [])
  server.setup("root", ["CATEGORY v 10 75 100 0"])
  server.setup("forum", ["SUBMIT a en v normal a"])
  expect server.review("sam", "remove") == "a"
  server.setup("forum", ["APPEAL a"])
  expect server.send("sam", "FETCH") == "OK none"
  expect server.review("tia", "remove") == "a"
  expect server.send("forum", "STATUS a") == "OK closed remove upheld"
  expect server.send("root", "AUDIT forum a") == "OK 2\nsam remove senior\ntia remove appeal"
}

test "nobody who judged or passed a report hears its appeal, in any rank" {
  var server = with_reports(one_verdict, ["a"])
  expect server.send("ann", "FETCH").ends_with(" a")
  if each(true, false) { server.setup("ann", ["PASS ann"]) } else { server.now += 10m }
  expect server.review("bo", "keep") == "a"
  server.setup("root", ["REVIEWER ann senior 1000 en", "REVIEWER bo senior 1000 en"])
  server.setup("forum", ["APPEAL a"])
  for name in ["ann", "bo"] { expect server.send(name, "FETCH") == "OK none" }

  expect server.send("sam", "FETCH").ends_with(" a")
  server.setup("sam", ["PASS sam"])
  expect server.send("forum", "STATUS a") == "OK appealed"
  expect server.send("sam", "FETCH") == "OK none"
  expect server.review("tia", "keep") == "a"
}

test "an appeal joins the back of the escalated reports, and CATEGORY doesn't move it" {
  var server = with_kept(["a", "b"])
  server.setup("root", ["CATEGORY w 10 75 100 0"])
  server.setup("forum", [
    "SUBMIT c en w normal c",
    "APPEAL b",
    "SUBMIT d en w normal d",
    "APPEAL a",
    "APPEAL b",
  ])
  server.setup("root", ["CATEGORY v 30 75 100 20"])
  expect server.send("bo", "FETCH") == "OK none"
  for post in ["c", "b", "d", "a"] { expect server.review("sam", "keep") == post }
  expect server.send("sam", "EXPOSURE") == "OK 80 1000"
}

test "only its own producer appeals a closed report, and only a senior who can afford it hears it" {
  var server = with_reports(one_verdict, ["a"])
  expect server.send("forum", "APPEAL a") == "ERR open"
  expect server.send("forum", "APPEAL b") == "ERR missing"
  expect server.review("ann", "keep") == "a"
  expect server.send("chat", "APPEAL a") == "ERR missing"
  expect server.send("ann", "APPEAL a") == "ERR forbidden"

  server.setup("root", ["REVIEWER sam senior 9 en"])
  server.setup("forum", ["APPEAL a"])
  expect server.send("sam", "FETCH") == "OK none"
  expect server.send("tia", "FETCH").ends_with(" a")
  server.setup("root", ["REVIEWER tia regular 1000 en"])
  expect server.send("tia", "VERDICT tia remove") == "ERR ticket"
  expect server.send("tia", "FETCH") == "OK none"
  expect server.send("forum", "STATUS a") == "OK appealed"
}

test "an appeal whose time runs out goes to the back, and its senior may get it again" {
  var server = with_kept(["a", "b"])
  server.setup("forum", ["APPEAL a", "APPEAL b"])
  expect server.send("sam", "FETCH").ends_with(" a")
  server.now += 10m
  expect server.send("bo", "FETCH") == "OK none"
  for post in ["b", "a"] { expect server.review("sam", "keep") == post }
  expect server.send("sam", "EXPOSURE") == "OK 30 1000"
}

test "while memory is short, only a new appeal is refused for it" {
  var server = with_kept(["a", "b"])
  server.setup("forum", ["APPEAL a", "SUBMIT c en v normal c"])
  server.has_room = false
  for (key, reply) in [("a", "OK"), ("b", "ERR full"), ("c", "ERR open"), ("d", "ERR missing")] {
    expect server.send("forum", "APPEAL {key}") == reply
  }

  expect server.review("sam", "keep") == "a"
  expect server.send("forum", "APPEAL a") == "ERR final"
  expect server.send("forum", "STATUS b") == "OK closed keep agreement"
}

test "a key that was forgotten after its appeal starts a report with an appeal of its own" {
  var server = with_kept(["a"])
  server.setup("forum", ["APPEAL a"])
  expect server.review("sam", "remove") == "a"
  server.setup("forum", ["FORGET a", "SUBMIT a en v normal new"])
  expect server.review("ann", "keep") == "new"
  server.setup("forum", ["APPEAL a"])
  expect server.review("sam", "keep") == "new"
  expect server.send("forum", "STATUS a") == "OK closed keep upheld"
}

// ## Acknowledging

test "an acknowledgement is for one decision, so it can't hide the result of an appeal" {
  var server = with_reports(one_verdict, ["a"])
  expect server.review("ann", "remove") == "a"
  expect server.send("forum", "ACK a senior") == "ERR conflict"
  expect server.send("forum", "RESULTS") == "OK 1\na closed remove agreement"
  server.setup("forum", ["ACK a agreement", "ACK a agreement"])
  expect server.send("forum", "ACK a senior") == "ERR conflict"
  expect server.send("forum", "RESULTS") == "OK 0"
  expect server.send("root", "STATS") == "OK 0 0 1"

  server.setup("forum", ["APPEAL a"])
  expect server.send("forum", "ACK a agreement") == "ERR open"
  expect server.review("sam", "keep") == "a"
  expect server.send("forum", "ACK a {each("agreement", "senior", "upheld")}") == "ERR conflict"
  expect server.send("forum", "RESULTS") == "OK 1\na closed keep overturned"
  server.setup("forum", ["ACK a overturned"])
  expect server.send("forum", "RESULTS") == "OK 0"
  expect server.send("forum", "APPEAL a") == "ERR final"
}

test "a producer gets past its first hundred results without forgetting them" {
  set_time_limit(120s)
  var server = with_reports(one_verdict, [])
  server.setup("root", ["CATEGORY v 0 75 100 3"])
  for n in 0..150 { server.setup("forum", ["SUBMIT p{n} en v normal p{n}"]) }
  for n in 0..150 { expect server.review("ann", "keep") == "p{n}" }
  for count in [100, 50, 0] {
    reply = server.send("forum", "RESULTS")
    expect reply.lines()[0] == "OK {count}"
    for line in reply.lines()[1..] { server.setup("forum", ["ACK {line.cut(' ').0} agreement"]) }
  }

  expect server.send("root", "STATS") == "OK 0 0 150"
  server.setup("forum", ["APPEAL p7"])
}

test "only its own producer acknowledges a closed report, by one of four words" {
  var server = with_kept(["a"])
  server.setup("root", ["CATEGORY w 10 75 100 0"])
  server.setup("forum", ["SUBMIT b en v normal b", "SUBMIT c en w normal c"])
  for (request, reply) in [
    ("a keep", "ERR bad"),
    ("a appealed", "ERR bad"),
    ("a", "ERR args"),
    ("b agreement", "ERR open"),
    ("c senior", "ERR open"),
    ("d agreement", "ERR missing"),
  ] {
    expect server.send("forum", "ACK {request}") == reply
  }

  expect server.send("chat", "ACK a agreement") == "ERR missing"
  expect server.send("forum", "RESULTS") == "OK 1\na closed keep agreement"
}

test "an acknowledged report is kept, even if what closed it has changed and memory is short" {
  var server = with_kept(["a"])
  server.setup("root", ["CATEGORY v 10 75 100 0"])
  server.setup("forum", ["SUBMIT b en v normal b"])
  expect server.review("sam", "remove") == "b"
  server.setup("root", ["REVIEWER sam regular 0 -"])
  server.has_room = false
  server.setup("forum", ["ACK a agreement", "ACK b senior", "SUBMIT a en v normal a"])
  expect server.send("forum", "RESULTS") == "OK 0"
  expect server.send("forum", "STATUS b") == "OK closed remove senior"
  expect server.send("root", "AUDIT forum a") == "OK 1\nann keep 100"
  server.setup("forum", ["FORGET a"])
  expect server.send("root", "STATS") == "OK 0 0 1"
}

// ## Watching

test "each category's appeals are counted, and forgetting them lowers no total" {
  var server = with_kept(["a", "b", "c"])
  server.setup("root", ["CATEGORY w 10 75 100 3"])
  server.setup("forum", ["APPEAL a", "APPEAL b", "APPEAL c", "APPEAL c"])
  expect server.send("root", "APPEALS") == "OK 2\nv 3 0 0\nw 0 0 0"
  expect server.review("sam", "keep") == "a"
  expect server.send("root", "APPEALS") == "OK 2\nv 2 1 0\nw 0 0 0"
  expect server.review("sam", "remove") == "b"
  expect server.send("sam", "FETCH").ends_with(" c")
  expect server.send("root", "APPEALS") == "OK 2\nv 1 1 1\nw 0 0 0"

  server.setup("forum", ["ACK a upheld", "FORGET a", "FORGET b"])
  server.setup("root", ["CATEGORY v 0 51 1 1"])
  expect server.send("root", "APPEALS") == "OK 2\nv 1 1 1\nw 0 0 0"
}
