import ./driver { Driver }

test "a report goes to different reviewers until they agree" {
  var server = Driver()
  server.setup("forum", ["SUBMIT p1 en spam low buy now"])
  expect server.review("ann", "remove") == "buy now"
  expect server.send("ann", "FETCH") == "OK none"
  expect server.review("bo", "keep") == "buy now"
  expect server.send("forum", "STATUS p1") == "OK open"
  expect server.review("cy", "remove") == "buy now"
  expect server.send("forum", "STATUS p1") == "OK closed remove agreement"
  expect server.send("di", "FETCH") == "OK none"
}

test "nothing that a reviewer is told depends on the earlier verdicts" {
  var transcripts = List<Text>()
  for (first, second) in [("keep", "keep"), ("keep", "remove"), ("remove", "remove")] {
    var server = Driver()
    server.setup("forum", ["SUBMIT p1 en gore high a crash"])
    expect server.review("ann", first) == server.review("bo", second)

    var transcript = ""
    for line in [
      "FETCH", "EXPOSURE", "STATUS p1", "RESULTS", "AUDIT forum p1", "STATS", "RECORD ann",
      "VERDICT cy keep", "FETCH",
    ] {
      transcript.add(server.send("cy", line))
    }

    transcripts.push(transcript)
  }

  expect transcripts.all(transcript => transcript == transcripts[0])
}

test "a case stays with its reviewer, who pays for it once and answers it once" {
  var server = Driver()
  server.setup("forum", ["SUBMIT p1 en gore high a crash"])
  for _ in 0..2 {
    expect server.send("ann", "FETCH") == "OK case ann en gore high a crash"
  }

  expect server.send("ann", "EXPOSURE") == "OK 10 100"
  expect server.send("bo", "FETCH") == "OK none"
  expect server.send("bo", "VERDICT ann keep") == "ERR ticket"
  expect server.send("ann", "VERDICT other keep") == "ERR ticket"
  expect server.send("ann", "VERDICT ann keep") == "OK"
  expect server.send("ann", "VERDICT ann keep") == "ERR ticket"
}

test "the order is by urgency, then started before fresh, then longest waiting" {
  var server = Driver()
  server.setup("root", ["REVIEWER ann regular 100 en,de"])
  server.setup("forum", [
    "SUBMIT p1 en spam low 6",
    "SUBMIT p2 de spam normal 3",
    "SUBMIT p3 en spam normal 2",
    "SUBMIT p4 en gore normal 4",
    "SUBMIT p5 de gore normal 5",
    "SUBMIT p6 fr spam high never",
  ])
  expect server.review("bo", "keep") == "2"
  server.setup("forum", ["SUBMIT p7 en spam high 1"])
  for turn in 1..=6 { expect server.review("ann", "keep") == "{turn}" }
  expect server.send("ann", "FETCH") == "OK none"
}

test "a reviewer who skips their own reports still gets those before and after them" {
  var server = Driver()
  server.setup("root", ["REVIEWER ann regular 0 en"])
  server.setup("forum", ["SUBMIT p1 en gore low 1"])
  expect server.review("bo", "keep") == "1"
  expect server.send("ann", "FETCH") == "OK none"

  server.setup("root", ["REVIEWER ann regular 100 en"])
  server.setup("forum", ["SUBMIT p2 en gore low 2", "SUBMIT p3 en gore low 3"])
  for post in ["1", "2"] { expect server.review("ann", "keep") == post }
  for post in ["2", "3"] { expect server.review("bo", "keep") == post }
  expect server.review("ann", "keep") == "3"
  expect server.send("ann", "FETCH") == "OK none"
}

test "a reviewer who has had enough gets only harmless cases, until a day has passed" {
  var server = Driver()
  server.setup("root", ["REVIEWER ann regular 19 en"])
  server.setup("forum", [
    "SUBMIT p1 en gore high 1",
    "SUBMIT p2 en gore high 2",
    "SUBMIT p3 en spam low 3",
  ])
  expect server.review("ann", "keep") == "1"
  expect server.review("ann", "keep") == "3"

  // A new profile doesn't start the count again.
  server.setup("root", ["REVIEWER ann regular 19 en,de"])
  server.now += 24h - 1ms
  expect server.send("ann", "FETCH") == "OK none"
  server.now += 1ms
  expect server.review("ann", "keep") == "2"
}

test "a category's new cost applies to the reports that are waiting" {
  var server = Driver()
  server.setup("forum", ["SUBMIT p1 en spam high x"])
  server.setup("root", ["CATEGORY spam 101 66 200 3"])
  expect server.send("ann", "FETCH") == "OK none"
}

test "a reviewer gets nothing without a profile, or while off duty" {
  var server = Driver()
  server.setup("forum", ["SUBMIT p1 en spam high x"])
  expect server.send("zed", "FETCH") == "ERR no_profile"
  server.setup("root", ["REVIEWER zed regular 100 -"])
  expect server.send("zed", "FETCH") == "OK none"
}

test "a lowered allowance takes back a case that has a cost, and leaves one that has none" {
  var server = Driver {}
  server.setup("root", [
    "CATEGORY v 10 75 100 3",
    "CATEGORY w 0 75 100 3",
    "REVIEWER ann regular 100 en",
  ])
  server.setup("forum", ["SUBMIT a en v high a", "SUBMIT b en w low b"])
  expect server.send("ann", "FETCH").ends_with(" a")
  server.setup("root", ["REVIEWER ann regular 5 en"])
  expect server.send("ann", "VERDICT ann keep") == "ERR ticket"
  expect server.send("ann", "FETCH").ends_with(" b")

  server.setup("root", ["REVIEWER ann regular 0 en"])
  server.setup("ann", ["VERDICT ann keep"])
  expect server.send("ann", "EXPOSURE") == "OK 10 0"
  expect server.send("forum", "STATUS a") == "OK open"
  expect server.send("forum", "STATUS b") == "OK closed keep agreement"
}

// ## Seniors

// Returns a server whose one report has been escalated by ann and bo.
fn with_split_report() -> Driver {
  var server = Driver()
  server.setup("root", ["CATEGORY hate 10 90 200 3"])
  server.setup("forum", ["SUBMIT p1 en hate normal a slur"])
  expect server.send("sam", "FETCH") == "OK none"
  expect server.review("ann", "keep") == server.review("bo", "remove")
  expect server.send("forum", "STATUS p1") == "OK escalated"
  server
}

test "only a senior gets a report that its panel can't settle, and their verdict decides it" {
  var server = with_split_report()
  expect server.send("cy", "FETCH") == "OK none"
  verdict = each("keep", "remove")
  expect server.review("sam", verdict) == "a slur"
  expect server.send("forum", "STATUS p1") == "OK closed {verdict} senior"
}

test "an administrator sees who said what, but only once the report has closed" {
  var server = with_split_report()
  server.setup("chat", ["SUBMIT p1 de spam low x", "SUBMIT p2 de spam low x"])
  expect server.send("root", "AUDIT forum p1") == "ERR open"
  expect server.send("root", "STATS") == "OK 2 1 0"

  _ = server.review("sam", "remove")
  expect server.send("root", "AUDIT forum p1")
    == "OK 3\nann keep 100\nbo remove 100\nsam remove senior"
  expect server.send("root", "STATS") == "OK 2 0 1"
}

test "a senior has an allowance too" {
  var server = with_split_report()
  server.setup("root", ["REVIEWER sam senior 9 en"])
  expect server.send("sam", "FETCH") == "OK none"
}

test "someone who is promoted can't decide a report that they gave an opinion on" {
  var server = with_split_report()
  server.setup("root", ["REVIEWER ann senior 100 en", "REVIEWER cy senior 100 en"])
  expect server.send("ann", "FETCH") == "OK none"
  expect server.review("cy", "keep") == "a slur"
}

test "a report that nobody picks up is offered to seniors as well" {
  var server = Driver()
  (urgency, patience) = each(("high", 15m), ("normal", 4h), ("low", 24h))
  server.setup("forum", ["SUBMIT p1 en spam {urgency} 1", "SUBMIT p2 en spam {urgency} 2"])
  server.now += patience - 1ms
  expect server.send("sam", "FETCH") == "OK none"
  server.now += 1ms
  expect server.review("sam", "keep") == "1"
  expect server.send("forum", "STATUS p1") == "OK closed keep senior"
  expect server.review("ann", "keep") == "2"
}

test "overdue reports go in the order that they came, whatever their dates" {
  var server = Driver()
  server.setup("forum", ["SUBMIT p1 en spam high 1"])
  server.now -= 1h
  server.setup("forum", ["SUBMIT p2 en spam high 2"])
  server.now += 2h
  for post in ["1", "2"] { expect server.review("sam", "keep") == post }
}

test "a case is taken back from someone whose new profile doesn't suit it" {
  var server = with_split_report()
  server.setup("root", ["REVIEWER cy senior 100 en"])
  expect server.send("sam", "FETCH").starts_with("OK case")
  server.setup("root", ["REVIEWER sam senior 10 de,en"])
  expect server.send("cy", "FETCH") == "OK none"

  server.setup("root", ["REVIEWER sam {each("regular 100 en", "senior 9 en", "senior 100 de")}"])
  expect server.send("sam", "VERDICT sam keep") == "ERR ticket"
  expect server.send("sam", "FETCH") == "OK none"
  expect server.review("cy", "keep") == "a slur"
}

// ## Passes and late answers

test "someone who passes has still been exposed, and isn't asked again" {
  var server = Driver()
  server.setup("forum", ["SUBMIT p1 en gore low x"])
  for name in ["ann", "bo", "cy", "di"] {
    expect server.send("forum", "STATUS p1") == "OK open"
    expect server.send(name, "FETCH").starts_with("OK case")
    server.setup(name, ["PASS {name}"])
    expect server.send(name, "FETCH") == "OK none"
    expect server.send(name, "EXPOSURE") == "OK 10 100"
  }

  // The one seat that's left can't make up a weight of 300.
  expect server.send("forum", "STATUS p1") == "OK escalated"
}

test "a pass on the last seat escalates a report, even if its threshold has been lowered" {
  var server = Driver()
  server.setup("root", ["CATEGORY gore 10 75 300 3"])
  server.setup("forum", ["SUBMIT p1 en gore low x"])
  expect server.review("ann", "keep") == server.review("bo", "keep")

  // The two verdicts would be enough now, but only another verdict can close the report.
  server.setup("root", ["CATEGORY gore 10 75 200 3"])
  expect server.send("cy", "FETCH").starts_with("OK case")
  if each(true, false) { server.setup("cy", ["PASS cy"]) } else { server.now += 10m }

  expect server.send("di", "FETCH") == "OK none"
  expect server.send("forum", "STATUS p1") == "OK escalated"
  expect server.review("sam", "keep") == "x"
}

test "a case that isn't answered in time goes to someone else" {
  var server = Driver()
  server.setup("forum", ["SUBMIT p1 en spam low x"])
  expect server.send("ann", "FETCH").starts_with("OK case")
  server.now += 10m - 1ms
  expect server.send("bo", "FETCH") == "OK none"
  server.now += 1ms
  expect server.send("ann", "VERDICT ann keep") == "ERR ticket"
  expect server.send("ann", "FETCH") == "OK none"
  expect server.review("bo", "keep") == "x"
  expect server.send("forum", "STATUS p1") == "OK open"
}

test "a senior who ran out of time can get the report again and pays again, but not after a pass" {
  var server = with_split_report()
  for _ in 0..2 {
    server.now += 10m
    expect server.send("sam", "FETCH").starts_with("OK case")
  }

  expect server.send("sam", "EXPOSURE") == "OK 20 100"
  server.setup("sam", ["PASS sam"])
  expect server.send("sam", "FETCH") == "OK none"
  expect server.send("forum", "STATUS p1") == "OK escalated"
}
