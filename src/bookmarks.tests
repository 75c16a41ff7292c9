import ./driver { Driver }

// Returns a server where ann has answered each of these reports, which wait for more opinions.
fn with_ann_ahead(count: Size) -> Driver {
  var server = Driver()
  for n in 0..count {
    server.setup("forum", ["SUBMIT p{n} en spam low {n}"])
    expect server.review("ann", "keep") == "{n}"
  }

  expect server.send("ann", "FETCH") == "OK none"
  server
}

test "a bookmark lasts only while it passes over several reports" {
  var server = with_ann_ahead(8)
  for left in reverse 0..8 {
    _ = server.review("bo", "keep")
    expect server.state.bookmarks.size() == if left >= min_passed_over { 1 } else { 0 }
  }
}

test "a bookmark goes with a backlog that moves" {
  var server = with_ann_ahead(8)
  server.setup("root", ["CATEGORY spam 0 66 200 0"])
  expect server.state.bookmarks.size() == 0
}

test "a bookmark hides nothing that joins its line later" {
  count = each(1..10)
  var server = with_ann_ahead(count)
  server.setup("root", ["CATEGORY spam 0 66 300 5"])
  server.setup("forum", ["SUBMIT late en spam low late"])
  for _ in 0..count { _ = server.review("bo", "keep") }
  expect server.review("bo", "keep") == "late"
  expect server.review("ann", "keep") == "late"
  expect server.send("ann", "FETCH") == "OK none"
}
