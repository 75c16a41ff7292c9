import ./driver { Driver }

fn with_practice(count: Size) -> Driver {
  var server = Driver()
  server.is_practice_turn = true
  for n in 1..=count {
    server.setup("root", ["PRACTICE q{n} en gore remove practice {n}"])
  }

  server
}

test "a practice case looks like the report that it stands in for, and costs the same" {
  var server = with_practice(1)
  expect server.send("ann", "FETCH") == "OK none"

  server.setup("forum", ["SUBMIT p1 en gore high real"])
  expect server.send("ann", "FETCH") == "OK case ann en gore high practice 1"
  expect server.send("ann", "VERDICT ann {each("keep", "remove")}") == "OK"
  expect server.send("ann", "EXPOSURE") == "OK 10 100"
  expect server.send("ann", "FETCH") == "OK case ann en gore high real"
}

test "each reviewer gets each practice case once, and a pass or a late answer isn't marked" {
  var server = with_practice(4)
  server.setup("root", ["PRACTICE a de gore keep x", "PRACTICE b en spam keep x", "RETIRE q3"])
  server.setup("forum", ["SUBMIT p1 en gore high real"])
  expect server.send("ann", "FETCH").ends_with("practice 1")
  server.setup("ann", ["PASS ann"])
  expect server.send("ann", "FETCH").ends_with("practice 2")
  server.now += 10m
  expect server.review("ann", "keep") == "practice 4"
  expect server.review("ann", "keep") == "real"
  expect server.review("bo", "remove") == "practice 1"
  expect server.send("root", "RECORD ann") == "OK 85 0 1 40 regular 100 en"
  expect server.send("root", "RECORD bo") == "OK 105 1 0 10 regular 100 en"
}

test "a good record closes an easy report alone, and a bad one is outweighed" {
  var server = with_practice(20)
  server.setup("root", ["CATEGORY gore 0 75 200 3"])
  server.setup("forum", ["SUBMIT p1 en gore high real", "SUBMIT p2 en gore high real"])
  for _ in 0..20 {
    expect server.review("ann", "remove") == server.review("bo", "keep")
  }

  expect server.review("bo", "keep") == "real"
  for key in ["p1", "p2"] {
    expect server.send("forum", "STATUS {key}") == "OK open"
    expect server.review("ann", "remove") == "real"
    expect server.send("forum", "STATUS {key}") == "OK closed remove agreement"
  }
}

test "a senior's verdict isn't weighed, so they're spared practice" {
  var server = with_practice(1)
  server.setup("forum", ["SUBMIT p1 en gore high real"])
  server.now += 15m
  expect server.review("sam", "keep") == "real"
}

test "a retired case in hand is still marked, and its post is new if it's added again" {
  var server = with_practice(1)
  server.setup("forum", ["SUBMIT p1 en gore high real"])
  expect server.send("ann", "FETCH").ends_with("practice 1")
  server.setup("root", ["RETIRE q1", "PRACTICE q1 en gore keep practice 1"])
  expect server.review("ann", "keep") == "practice 1"
  expect server.send("root", "RECORD ann").starts_with("OK 85 0 1 ")
  expect server.review("ann", "keep") == "practice 1"
  expect server.send("root", "RECORD ann").starts_with("OK 90 1 1 ")
}

test "a practice case can be sent again, but not changed" {
  var server = with_practice(1)
  expect server.send("root", "PRACTICE q1 en gore remove practice 1") == "OK"
  expect server.send("root", "PRACTICE q1 en gore keep practice 1") == "ERR conflict"
  expect server.send("root", "PRACTICE q2 en jokes keep x") == "ERR no_category"
  expect server.send("root", "RETIRE q2") == "ERR missing"

  extra = Practice { language: "en", category: "gore", answer: :keep, post: "x" }
  expect server.state.practice.add("q2", extra, quota: 1) fails :full
}
