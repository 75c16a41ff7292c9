import ./driver { Driver, with_reports }

test "a panel of 0 leaves the whole backlog to seniors" {
  var server = with_reports("10 75 100 3", ["a", "b"])
  server.setup("root", ["CATEGORY v 10 75 100 0"])
  expect server.send("root", "STATS") == "OK 0 2 0"
  expect server.send("ann", "FETCH") == "OK none"
  expect server.send("ann", "EXPOSURE") == "OK 0 1000"
  expect server.review("sam", "keep") == "a"
}

test "a mistyped panel can be put right" {
  var server = with_reports("10 75 100 3", ["a", "b"])
  server.setup("root", ["CATEGORY v 10 75 100 0", "CATEGORY v 10 75 100 3"])
  expect server.send("root", "STATS") == "OK 2 0 0"
  expect server.send("sam", "FETCH") == "OK none"
  expect server.review("ann", "keep") == "a"
  expect server.send("forum", "STATUS a") == "OK closed keep agreement"
}

test "a smaller panel escalates just the reports that have used it up" {
  var server = with_reports("10 75 200 4", ["a", "b"])
  expect server.review("ann", "keep") == "a"
  server.setup("root", ["CATEGORY v 10 75 200 1"])
  expect server.send("forum", "STATUS a") == "OK escalated"
  expect server.send("forum", "STATUS b") == "OK open"
  expect server.review("bo", "keep") == "b"
}

test "a threshold moves a report both ways, and nobody is asked about it twice" {
  var server = with_reports("10 75 200 4", ["a"])
  expect server.review("ann", "keep") == server.review("bo", "remove")
  expect server.send("forum", "STATUS a") == "OK open"

  server.setup("root", ["CATEGORY v 10 90 200 4"])
  expect server.send("forum", "STATUS a") == "OK escalated"
  expect server.send("cy", "FETCH") == "OK none"

  server.setup("root", ["CATEGORY v 10 75 200 4"])
  expect server.send("forum", "STATUS a") == "OK open"
  for name in ["ann", "bo"] { expect server.send(name, "FETCH") == "OK none" }
  expect server.review("cy", "keep") == "a"
}

test "a lowered threshold closes nothing" {
  var server = with_reports("10 75 200 4", ["a"])
  expect server.review("ann", "keep") == "a"
  server.setup("root", ["CATEGORY v 10 75 100 4"])
  expect server.send("forum", "STATUS a") == "OK open"
  server.setup("root", ["CATEGORY v 10 75 100 1"])
  expect server.send("forum", "STATUS a") == "OK escalated"
}

test "reports that move wait behind those that were there" {
  var server = with_reports("10 75 200 4", ["a", "b"])
  server.setup("root", ["CATEGORY w 10 75 200 0"])
  server.setup("forum", ["SUBMIT c en w normal c"])
  server.setup("root", ["CATEGORY v 10 75 200 0"])
  for post in ["c", "a", "b"] { expect server.review("sam", "keep") == post }
}

test "reports that move together keep their order, whatever their key, language or stage" {
  var server = with_reports("10 75 200 4", ["e", "d"])
  server.setup("root", ["REVIEWER sam senior 1000 de,en"])
  server.setup("chat", ["SUBMIT c de v normal c"])
  expect server.review("ann", "keep") == "e"
  server.setup("forum", ["SUBMIT b de v normal b", "SUBMIT a en v normal a"])
  server.setup("root", ["CATEGORY v 10 75 200 0"])
  for post in ["d", "c", "e", "b", "a"] { expect server.review("sam", "keep") == post }
}

test "the wait for a senior starts again only for a report that moves" {
  var server = with_reports("10 75 200 4", ["a", "b"])
  expect server.review("ann", "keep") == "a"
  server.now += 1h
  server.setup("root", ["CATEGORY v 10 75 200 1", "CATEGORY v 10 75 200 4"])
  server.now += 3h
  expect server.review("sam", "keep") == "b"
  server.now += 1h - 1ms
  expect server.send("sam", "FETCH") == "OK none"
  server.now += 1ms
  expect server.review("sam", "keep") == "a"
}

// ## Cases in hand

test "a case in hand stays with its reviewer, whose verdict can close it" {
  var server = with_reports("10 75 100 3", ["a", "b"])
  expect server.send("ann", "FETCH").ends_with(" a")
  expect server.send("bo", "FETCH").ends_with(" b")
  server.setup("root", ["CATEGORY v 10 75 100 0"])
  expect server.send("root", "STATS") == "OK 2 0 0"
  server.setup("ann", ["VERDICT ann keep"])
  expect server.send("forum", "STATUS a") == "OK closed keep agreement"

  server.setup("root", ["REVIEWER bo regular 1000 -"])
  expect server.send("forum", "STATUS b") == "OK escalated"
  expect server.send("cy", "FETCH") == "OK none"
}

test "a senior's pass uses a seat on a panel that has grown" {
  var server = with_reports("10 75 100 0", ["a"])
  expect server.send("sam", "FETCH").ends_with(" a")
  server.setup("root", ["CATEGORY v 10 75 100 2"])
  expect server.send("forum", "STATUS a") == "OK escalated"
  server.setup("sam", ["PASS sam"])
  expect server.send("forum", "STATUS a") == "OK open"

  expect server.send("ann", "FETCH").ends_with(" a")
  server.setup("ann", ["PASS ann"])
  expect server.send("forum", "STATUS a") == "OK escalated"
  for name in ["bo", "sam"] { expect server.send(name, "FETCH") == "OK none" }
}

test "however a report comes back, it's judged by the numbers in force then" {
  (holder, rank, before, after, status) =
    each(("ann", "regular", 3, 0, "escalated"), ("sam", "senior", 0, 3, "open"))
  var server = with_reports("10 75 100 {before}", ["a"])
  expect server.send(holder, "FETCH").ends_with(" a")
  server.setup("root", ["CATEGORY v 10 75 100 {after}"])
  match each("pass", "profile", "late") {
    "pass" => server.setup(holder, ["PASS {holder}"])
    "profile" => server.setup("root", ["REVIEWER {holder} {rank} 1000 -"])
    else => {
      server.now += 10m
      server.setup("root", ["CATEGORY w 0 51 1 1"])  // Any write ends a late hold.
    }
  }

  expect server.send("forum", "STATUS a") == "OK {status}"
  expect (server.send("bo", "FETCH") == "OK none") == (status == "escalated")
}

// ## A backlog that hasn't been sorted

// With no batches, this leaves the rows as they were saved before backlogs were sorted.
fn cut_short(edit server: Driver, line: Str, batches: Size) {
  usual = replace(edit server.max_batches, batches)
  server.setup("root", [line])
  server.max_batches = usual
}

test "new numbers protect regular reviewers at once, and sending them again finishes the job" {
  var server = with_reports("10 75 100 3", ["a", "b", "c", "d", "e"])
  batches = each(0..=2)
  cut_short(edit server, "CATEGORY v 10 75 100 0", batches)
  expect server.send("root", "STATS") == "OK {5 - 2 * batches} {2 * batches} 0"

  server.setup("root", ["PRACTICE q en v keep quiz"])
  server.is_practice_turn = each(false, true)
  expect server.send("ann", "FETCH") == "OK none"
  expect server.send("ann", "EXPOSURE") == "OK 0 1000"

  server.setup("root", ["CATEGORY v 10 75 100 0"])
  expect server.send("root", "STATS") == "OK 0 5 0"
  for post in ["a", "b", "c", "d", "e"] { expect server.review("sam", "keep") == post }
}

test "a skipped report hides none behind it, and isn't hidden once its panel has a seat again" {
  var server = with_reports("10 75 300 4", ["a", "b", "c"])
  expect server.review("ann", "keep") == server.review("bo", "remove")
  for post in ["b", "c"] { expect server.review("ann", "keep") == post }
  cut_short(edit server, "CATEGORY v 10 75 300 2", 0)
  for post in ["b", "c"] { expect server.review("cy", "remove") == post }
  server.setup("forum", ["SUBMIT d en v normal d"])
  expect server.review("cy", "keep") == "d"
  expect server.send("cy", "FETCH") == "OK none"

  server.setup("root", ["CATEGORY v 10 75 300 4"])
  expect server.review("cy", "keep") == "a"
}
