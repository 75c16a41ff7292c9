// Signing in, and how a connection or the server ends.
import net
import tasks
import server/scenarios { checkpoint, send_sigterm, write_bytes }
import ../main { reconnect, restart, send, sign_in, token, tokens, with_server, with_tokens }

with scenarios

test "a token decides who a client is, and what it may do" {
  with_server(() => {
    expect send("a", "AUTH {token("root")}") == "OK admin root"
    expect send("b", "AUTH {token("forum")}") == "OK producer forum"
    expect send("c", "AUTH {token("ann")}") == "OK reviewer ann"
    for client in ["b", "c"] {
      expect send(client, "CATEGORY spam 0 60 150 3") == "ERR forbidden"
    }

    expect send("a", "CATEGORIES") == "OK 0"
  })
}

// Wrong tries are limited only for a short token from a public address. Here each role's name is
// also a user's name and their token, and ann has a long one.
fn with_public_clients(scenario: fn()) {
  reviewers = "REVIEWERS=reviewer:reviewer,{tokens(["ann"])}"
  with_tokens(["ADMINS=admin:admin", "PRODUCERS=producer:producer", reviewers], () => {
    // The listener asks too, as often as it likes, so some of these answers are left over.
    for _ in 0..1_000 {
      Net.peer_key.answer_next(some(net.PeerKey { network: 1, subnet: 1, is_public: true }))
    }

    scenario()
  })
}

test "a reviewer who signs in often isn't taken for a guesser" {
  with_public_clients(() => {
    for n in 0..40 {
      expect send("c{n}", "AUTH reviewer") == "OK reviewer reviewer"
    }
  })
}

test "a short token is refused exactly when its address has made 30 wrong tries, in any role" {
  role = each("admin", "producer", "reviewer")
  wrong_tries = each(0, 29, 30)
  with_public_clients(() => {
    for n in 0..40 { expect send("right{n}", "AUTH {role}") == "OK {role} {role}" }
    refusals = tasks.map_index(wrong_tries, n => send("wrong{n}", "AUTH guess{n}"))
    expect refusals.all(reply => reply == "ERR auth")
    expect (send("last", "AUTH {role}") == "ERR auth") == (wrong_tries == 30)
    sign_in(["ann"])
  })
}

test "a client that doesn't sign in first is disconnected" {
  with_server(() => {
    first_line = each("AUTH wrong", "AUTH ", "AUTH", "CATEGORIES", "")
    reply = write_bytes("stranger", "{first_line}\nAUTH {token("root")}\n", 1s)
    expect reply.bytes() == "ERR auth\n"
    expect reply.is_closed()
  })
}

test "a line that's too long or isn't a command closes the connection" {
  with_server(() => {
    sign_in(["root"])
    for (line, error) in [("HELLO", "unknown"), ("x".repeat(8_193), "too_long")] {
      reply = write_bytes("root", "{line}\nCATEGORY spam 0 60 150 3\n", 1s)
      expect reply.bytes() == "ERR {error}\n"
      expect reply.is_closed()
      reconnect(["root"])
    }

    expect send("root", "CATEGORIES") == "OK 0"
  })
}

test "a connection that doesn't sign in is closed after 30 seconds, and one that has isn't" {
  with_server(() => {
    sign_in(["root"])
    expect not write_bytes("silent", "", 29s).is_closed()
    reply = write_bytes("silent", "", 2s)
    expect reply.is_closed() and reply.bytes().is_empty()
    expect send("root", "STATS") == "OK 0 0 0"
  })
}

test "a category is checked, and survives a power failure" {
  with_server(() => {
    sign_in(["root"])
    expect send("root", "CATEGORY spam 0 60 150") == "ERR args"
    expect send("root", "CATEGORY spam 0 50 150 3") == "ERR bad"
    expect send("root", "CATEGORY spam 0 60 150 3") == "OK"

    restart(["root"])
    expect send("root", "CATEGORIES") == "OK 1\nspam 0 60 150 3"
  })
}

test "a shutdown doesn't wait for an idle client" {
  with_server(() => {
    sign_in(["ann"])
    since = checkpoint()
    send_sigterm()
    expect since.exit_codes() == [0]
    expect checkpoint().at - since.at < 1000
  })
}
