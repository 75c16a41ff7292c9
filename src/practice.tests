import random
import ./driver { Driver }

fn with_practice(count: Size) -> Driver {
  var server = Driver()
  server.is_practice_turn = true
  for n in 1..=count {
    server.setup("root", ["PRACTICE q{n} en gore remove practice {n}"])
  }

  server
}

test "a practice case looks like the report that it stands in for, and costs the same" {
  var server = with_practice(1)
  expect server.send("ann", "FETCH") == "OK none"

  server.setup("forum", ["SUBMIT p1 en gore high real"])
  expect server.send("ann", "FETCH") == "OK case ann en gore high practice 1"
  expect server.send("ann", "VERDICT ann {each("keep", "remove")}") == "OK"
  expect server.send("ann", "EXPOSURE") == "OK 10 100"
  expect server.send("ann", "FETCH") == "OK case ann en gore high real"
}

test "each reviewer gets each practice case once, and a pass or a late answer isn't marked" {
  var server = with_practice(4)
  server.setup("root", ["PRACTICE a de gore keep x", "PRACTICE b en spam keep x", "RETIRE q3"])
  server.setup("forum", ["SUBMIT p1 en gore high real"])
  passed = server.send("ann", "FETCH").trim_prefix("OK case ann en gore high ")
  server.setup("ann", ["PASS ann"])
  late = server.send("ann", "FETCH").trim_prefix("OK case ann en gore high ")
  server.now += 10m
  posts: List<Text> = [passed, late, server.review("ann", "keep")]
  expect posts.sorted() == ["practice 1", "practice 2", "practice 4"]
  expect server.review("ann", "keep") == "real"
  expect posts.has(server.review("bo", "remove"))
  expect server.send("root", "RECORD ann") == "OK 85 0 1 40 regular 100 en"
  expect server.send("root", "RECORD bo") == "OK 105 1 0 10 regular 100 en"
}

test "a good record closes an easy report alone, and a bad one is outweighed" {
  var server = with_practice(20)
  server.setup("root", ["CATEGORY gore 0 75 200 3"])
  server.setup("forum", ["SUBMIT p1 en gore high real", "SUBMIT p2 en gore high real"])
  for _ in 0..20 {
    expect server.review("ann", "remove").starts_with("practice ")
    expect server.review("bo", "keep").starts_with("practice ")
  }

  expect server.review("bo", "keep") == "real"
  for key in ["p1", "p2"] {
    expect server.send("forum", "STATUS {key}") == "OK open"
    expect server.review("ann", "remove") == "real"
    expect server.send("forum", "STATUS {key}") == "OK closed remove agreement"
  }
}

test "a senior's verdict isn't weighed, so they're spared practice" {
  var server = with_practice(1)
  server.setup("forum", ["SUBMIT p1 en gore high real"])
  server.now += 15m
  expect server.review("sam", "keep") == "real"
}

test "a retired case in hand is still marked, and its post is new if it's added again" {
  var server = with_practice(1)
  server.setup("forum", ["SUBMIT p1 en gore high real"])
  expect server.send("ann", "FETCH").ends_with("practice 1")
  server.setup("root", ["RETIRE q1", "PRACTICE q1 en gore keep practice 1"])
  expect server.review("ann", "keep") == "practice 1"
  expect server.send("root", "RECORD ann").starts_with("OK 85 0 1 ")
  expect server.review("ann", "keep") == "practice 1"
  expect server.send("root", "RECORD ann").starts_with("OK 90 1 1 ")
}

test "retiring a case forgets who has had it, and nothing else" {
  var server = with_practice(3)
  server.setup("forum", ["SUBMIT p1 en gore high real"])
  for name in ["ann", "bo", "cy"] {
    for _ in 0..3 { _ = server.review(name, "keep") }
  }

  server.setup("root", ["RETIRE q{each(1..=3)}"])
  expect server.state.practice.had.size() == 6
  for name in ["ann", "bo", "cy"] { expect server.review(name, "keep") == "real" }
}

test "a practice case can be sent again, but not changed" {
  var server = with_practice(1)
  expect server.send("root", "PRACTICE q1 en gore remove practice 1") == "OK"
  expect server.send("root", "PRACTICE q1 en gore keep practice 1") == "ERR conflict"
  expect server.send("root", "PRACTICE q2 en jokes keep x") == "ERR no_category"
  expect server.send("root", "RETIRE q2") == "ERR missing"

  extra = Practice { language: "en", category: "gore", answer: :keep, post: "x" }
  expect server.state.practice.add("q2", extra, quota: 1, has_room: true) fails :full
}

// Each share is 1 in 6 of 120, so chance takes one outside these bounds once in a billion runs.
test "any case that a reviewer hasn't had is as likely to come next, however they were added" (
  seed: u32,
) {
  set_time_limit(120s)
  var rng = random.new(seed), server = with_practice(0)
  server.rng = random.stream(seed, 1)
  server.setup("forum", ["SUBMIT p1 en spam high real"])
  names = List.filled_by(120, n => "r{n}")
  head_start = rng.between(1, 7)
  var firsts = List<Text>()
  for n in 0..7 {
    for other in 0..rng.below(20) {
      server.setup("root", ["PRACTICE x{n}-{other} {["en", "de"][other % 2]} spam keep x"])
      if other % 2 == 0 { server.setup("root", ["RETIRE x{n}-{other}"]) }
    }

    server.setup("root", ["PRACTICE q{n} en spam keep q{n}"])
    if n + 1 == head_start {
      for name in names {
        server.setup("root", ["REVIEWER {name} regular 0 en"])
        firsts.push(server.review(name, "keep"))
      }
    }
  }

  // This counts each second case by its position among the six that its reviewer had left.
  var counts = [0; 6]
  for at, name in names {
    left = List.filled_by(7, n => "q{n}").filter(post => post != firsts[at])
    counts[left.find(server.review(name, "keep")) else panic("it's not one of those")] += 1
  }

  expect counts.all(count => 1 <= count <= 50)
}
