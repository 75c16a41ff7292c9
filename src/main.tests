// These tests run the real main on a simulated network, disk and clock.
import server/scenarios { checkpoint, power_loss, send_sigterm, start, write_bytes }

with scenarios

fn token(name: Str) -> Text { "{name}-0123456789abcdef" }

fn tokens(names: [Str]) -> Text { names.map(name => "{name}:{token(name)}").join(",") }

fn with_server(scenario: fn()) {
  admins = "ADMINS={tokens(["root"])}"
  producers = "PRODUCERS={tokens(["forum", "chat"])}"
  reviewers = "REVIEWERS={tokens(["ann", "bo", "cy", "sam"])}"
  scenarios.run(
    main,
    settings: ["--listen", "127.0.0.1:8090", admins, producers, reviewers],
    scenario,
  )
}

// Sends a request on the named connection, which stays open. Returns the reply, which is empty if
// there wasn't one.
fn send(connection: Str, request: Str) -> Text {
  write_bytes(connection, "{request}\n", 10s).bytes().utf8_lossy().trim_end()
}

// Opens a connection for each user, which has the user's name.
fn sign_in(names: [Str]) {
  for name in names { expect send(name, "AUTH {token(name)}").ends_with(" {name}") }
}

fn reconnect(names: [Str]) {
  for name in names { scenarios.close(name) }
  sign_in(names)
}

test "a token decides who a client is, and what it may do" {
  with_server(() => {
    expect send("a", "AUTH {token("root")}") == "OK admin root"
    expect send("b", "AUTH {token("forum")}") == "OK producer forum"
    expect send("c", "AUTH {token("ann")}") == "OK reviewer ann"
    for client in ["b", "c"] {
      expect send(client, "CATEGORY spam 0 60 150 3") == "ERR forbidden"
    }

    expect send("a", "CATEGORIES") == "OK 0"
  })
}

test "a client that doesn't sign in first is disconnected" {
  with_server(() => {
    first_line = each("AUTH wrong", "AUTH ", "AUTH", "CATEGORIES", "")
    reply = write_bytes("stranger", "{first_line}\nAUTH {token("root")}\n", 1s)
    expect reply.bytes() == "ERR auth\n"
    expect reply.is_closed()
  })
}

test "a line that's too long or isn't a command closes the connection" {
  with_server(() => {
    sign_in(["root"])
    for (line, error) in [("HELLO", "unknown"), ("x".repeat(8_193), "too_long")] {
      reply = write_bytes("root", "{line}\nCATEGORY spam 0 60 150 3\n", 1s)
      expect reply.bytes() == "ERR {error}\n"
      expect reply.is_closed()
      reconnect(["root"])
    }

    expect send("root", "CATEGORIES") == "OK 0"
  })
}

test "a category is checked, and survives a power failure" {
  with_server(() => {
    sign_in(["root"])
    expect send("root", "CATEGORY spam 0 60 150") == "ERR args"
    expect send("root", "CATEGORY spam 0 50 150 3") == "ERR bad"
    expect send("root", "CATEGORY spam 0 60 150 3") == "OK"

    power_loss()
    start([])
    reconnect(["root"])
    expect send("root", "CATEGORIES") == "OK 1\nspam 0 60 150 3"
  })
}

test "a shutdown doesn't wait for an idle client" {
  with_server(() => {
    sign_in(["ann"])
    since = checkpoint()
    send_sigterm()
    expect since.exit_codes() == [0]
    expect checkpoint().at - since.at < 1000
  })
}
