import ./driver { Driver }

test "categories are listed in the order of their names' bytes, with plain numbers" {
  var server = Driver {}
  server.setup("root", [
    "CATEGORY b 0 75 200 3",
    "CATEGORY a 007 75 200 3",
    "CATEGORY B 0 75 200 3",
  ])
  expect server.send("root", "CATEGORIES") == "OK 3\nB 0 75 200 3\na 7 75 200 3\nb 0 75 200 3"
  expect server.send("root", "APPEALS") == "OK 3\nB 0 0 0\na 0 0 0\nb 0 0 0"
}

test "a profile is shown as it was given, and a repeated language doesn't repeat a report" {
  var server = Driver {}
  server.setup("root", ["CATEGORY b 0 75 200 3", "REVIEWER ann regular 100 en,de,en"])
  expect server.send("root", "RECORD ann") == "OK 100 0 0 0 regular 100 en,de,en"
  server.setup("forum", ["SUBMIT a en b high a"])
  expect server.review("ann", "keep") == "a"
  expect server.send("ann", "FETCH") == "OK none"

  server.setup("root", ["REVIEWER ann regular 0 -"])
  expect server.send("root", "RECORD ann") == "OK 100 0 0 0 regular 0 -"
}
