import ./driver { Driver }

test "a report goes to different reviewers until they agree" {
  var server = Driver()
  server.setup("forum", ["SUBMIT p1 en spam low buy now"])
  expect server.review("ann", "remove") == "buy now"
  expect server.send("ann", "FETCH") == "OK none"
  expect server.review("bo", "keep") == "buy now"
  expect server.send("forum", "STATUS p1") == "OK open"
  expect server.review("cy", "remove") == "buy now"
  expect server.send("forum", "STATUS p1") == "OK closed remove agreement"
  expect server.send("di", "FETCH") == "OK none"
}

test "a case stays with its reviewer, who pays for it once and answers it once" {
  var server = Driver()
  server.setup("forum", ["SUBMIT p1 en gore high a crash"])
  for _ in 0..2 {
    expect server.send("ann", "FETCH") == "OK case ann en gore high a crash"
  }

  expect server.send("ann", "EXPOSURE") == "OK 10 100"
  expect server.send("bo", "FETCH") == "OK none"
  expect server.send("bo", "VERDICT ann keep") == "ERR ticket"
  expect server.send("ann", "VERDICT other keep") == "ERR ticket"
  expect server.send("ann", "VERDICT ann keep") == "OK"
  expect server.send("ann", "VERDICT ann keep") == "ERR ticket"
}

test "the order is by urgency, then started before fresh, then longest waiting" {
  var server = Driver()
  server.setup("root", ["REVIEWER ann 100 en,de"])
  server.setup("forum", [
    "SUBMIT p1 en spam low 6",
    "SUBMIT p2 de spam normal 3",
    "SUBMIT p3 en spam normal 2",
    "SUBMIT p4 en gore normal 4",
    "SUBMIT p5 de gore normal 5",
    "SUBMIT p6 fr spam high never",
  ])
  expect server.review("bo", "keep") == "2"
  server.setup("forum", ["SUBMIT p7 en spam high 1"])
  for turn in 1..=6 { expect server.review("ann", "keep") == "{turn}" }
  expect server.send("ann", "FETCH") == "OK none"
}

test "a reviewer who has had enough gets only harmless cases, until a day has passed" {
  var server = Driver()
  server.setup("root", ["REVIEWER ann 19 en"])
  server.setup("forum", [
    "SUBMIT p1 en gore high 1",
    "SUBMIT p2 en gore high 2",
    "SUBMIT p3 en spam low 3",
  ])
  expect server.review("ann", "keep") == "1"
  expect server.review("ann", "keep") == "3"

  // A new profile doesn't start the count again.
  server.setup("root", ["REVIEWER ann 19 en,de"])
  server.now += 24h - 1ms
  expect server.send("ann", "FETCH") == "OK none"
  server.now += 1ms
  expect server.review("ann", "keep") == "2"
}

test "a category's new cost applies to the reports that are waiting" {
  var server = Driver()
  server.setup("forum", ["SUBMIT p1 en spam high x"])
  server.setup("root", ["CATEGORY spam 101 66 200 3"])
  expect server.send("ann", "FETCH") == "OK none"
}

test "a reviewer gets nothing without a profile, or while off duty" {
  var server = Driver()
  server.setup("forum", ["SUBMIT p1 en spam high x"])
  expect server.send("zed", "FETCH") == "ERR no_profile"
  server.setup("root", ["REVIEWER zed 100 -"])
  expect server.send("zed", "FETCH") == "OK none"
}
