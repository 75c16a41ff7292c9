// PURGE, through races and faults.
import tasks
import server/scenarios { move_clock, wait }
import ../main { reconnect, restart, review, send, sign_in, token, with_server }

with scenarios

// Starts a server on which one verdict of ann's closes a report.
fn with_ann(scenario: fn()) {
  with_server(() => {
    sign_in(["root", "forum", "ann"])
    expect send("root", "CATEGORY v 1 75 100 3") == "OK"
    expect send("root", "REVIEWER ann regular 10000 en") == "OK"
    scenario()
  })
}

fn settle(key: Str) {
  expect send("forum", "SUBMIT {key} en v normal {key}") == "OK"
  review("ann", "keep")
  expect send("forum", "ACK {key} agreement") == "OK"
}

test "ages and deletions survive a power failure" {
  with_ann(() => {
    settle("a")
    wait(10s)
    settle("b")

    restart(["root"])
    expect send("root", "PURGE forum 3600") == "OK 0"
    expect send("root", "PURGE forum 8") == "OK 1"

    restart(["forum"])
    expect send("forum", "STATUS a") == "ERR missing"
    expect send("forum", "STATUS b") == "OK closed keep agreement"
  })
}

test "one request deletes a thousand reports, the longest closed first" {
  set_time_limit(120s)
  with_ann(() => {
    for n in 1..=200 { settle("z{n}") }
    wait(2s)
    for n in 1..=1_000 { settle("a{n}") }

    expect send("root", "PURGE forum 0") == "OK 1000"
    for n in 1..=200 { expect send("forum", "STATUS z{n}") == "ERR missing" }
    for reply in ["OK 200", "OK 0"] { expect send("root", "PURGE forum 0") == reply }
  })
}

test "of an APPEAL and a PURGE that race, just one works" {
  with_ann(() => {
    settle("a")
    requests: List<(Text, Text)> = [("forum", "APPEAL a"), ("root", "PURGE forum 0")]
    replies = simulate(only: [], () => tasks.map(requests, ((name, line)) => send(name, line)))
    if send("forum", "STATUS a") == "OK appealed" {
      expect replies == ["OK", "OK 0"]
    } else {
      expect replies == ["ERR missing", "OK 1"]
    }
  })
}

test "two purges and a FORGET that race delete each report once" {
  with_ann(() => {
    for key in ["a", "b", "c"] { settle(key) }
    expect send("root-2", "AUTH {token("root")}") == "OK admin root"
    requests: List<(Text, Text)> = [
      ("root", "PURGE forum 0"),
      ("root-2", "PURGE forum 0"),
      ("forum", "FORGET b"),
    ]
    replies = simulate(only: [], () => tasks.map(requests, ((name, line)) => send(name, line)))
    expect replies.sorted() == ["OK", "OK 0", "OK 2"]
      or replies.sorted() == ["ERR missing", "OK 0", "OK 3"]
    expect send("root", "STATS") == "OK 0 0 0"
  })
}

test "whatever fails, a report is purged whole or not at all, and a younger one stays" {
  set_time_limit(120s)
  with_ann(() => {
    for key in ["a", "b"] { settle(key) }
    move_clock(48h)
    settle("young")
    reply = simulate(() => send("root", "PURGE forum 86400"))

    // Sending a report again is accepted only if it has its post, or if all of it is gone.
    reconnect(["root", "forum"])
    if reply.starts_with("OK") {
      expect reply == "OK 2" and send("root", "STATS") == "OK 0 0 1"
    }

    expect send("forum", "SUBMIT a en v normal a") == "OK"
    was_purged = send("forum", "STATUS a") == "OK open"
    if not was_purged { expect send("root", "AUDIT forum a") == "OK 1\nann keep 100" }

    expect send("root", "PURGE forum 86400") == if was_purged { "OK 0" } else { "OK 2" }
    expect send("forum", "STATUS b") == "ERR missing"
    expect send("forum", "STATUS young") == "OK closed keep agreement"
  })
}
