// Appeals and acknowledgements, through races and faults.
import tasks
import server/scenarios
import ../main {
  reconnect, restart, review, send, setup, sign_in, ticket_in, token, with_reviewers,
}

with scenarios

// Starts a server on which ann has closed the reports a, b and c with `keep`. Sam and tia are
// senior.
fn with_closed_reports(scenario: fn()) {
  with_reviewers(["ann", "sam", "tia"], () => {
    sign_in(["root", "forum", "ann", "sam", "tia"])
    setup("root", [
      "CATEGORY v 10 75 100 3",
      "CATEGORY w 10 75 100 3",
      "REVIEWER ann regular 1000 en",
      "REVIEWER sam senior 1000 en",
      "REVIEWER tia senior 1000 en",
    ])

    for key in ["a", "b", "c"] {
      expect send("forum", "SUBMIT {key} en v normal {key}") == "OK"
      review("ann", "keep")
    }

    scenario()
  })
}

test "appeals, their totals and acknowledgements survive a power failure" {
  with_closed_reports(() => {
    for key in ["a", "b", "c"] { expect send("forum", "APPEAL {key}") == "OK" }
    restart(["root", "forum", "sam"])
    for verdict in ["keep", "remove"] { review("sam", verdict) }
    case = send("sam", "FETCH")
    expect send("forum", "ACK b overturned") == "OK"

    restart(["root", "forum"])
    expect send("forum", "RESULTS") == "OK 1\na closed keep upheld"
    expect send("root", "AUDIT forum b") == "OK 2\nann keep 100\nsam remove appeal"
    expect send("forum", "APPEAL b") == "ERR final"
    expect send("root", "APPEALS") == "OK 2\nv 1 1 1\nw 0 0 0"
    for key in ["a", "b"] { expect send("forum", "FORGET {key}") == "OK" }

    restart(["root", "sam"])
    expect send("root", "APPEALS") == "OK 2\nv 1 1 1\nw 0 0 0"
    expect send("sam", "FETCH") == case
  })
}

test "an appeal that's sent twice at once is heard by one senior" {
  with_closed_reports(() => {
    expect send("forum-2", "AUTH {token("forum")}") == "OK producer forum"
    simulate(only: [], () => {
      expect tasks.map(["forum", "forum-2"], client => send(client, "APPEAL a")) == ["OK", "OK"]
      replies = tasks.map(["sam", "tia"], name => send(name, "FETCH"))
      expect replies.count(reply => reply == "OK none") == 1
    })

    expect send("root", "APPEALS") == "OK 2\nv 1 0 0\nw 0 0 0"
  })
}

test "a late ACK that races with an appeal's verdict doesn't hide its result" {
  with_closed_reports(() => {
    expect send("forum", "APPEAL a") == "OK"
    verdict = "VERDICT {ticket_in(send("sam", "FETCH"))} remove"
    requests: List<(Text, Text)> = [("sam", verdict), ("forum", "ACK a agreement")]
    replies = simulate(only: [], () => tasks.map(requests, ((name, line)) => send(name, line)))
    expect replies[0] == "OK" and replies[1] is "ERR open" | "ERR conflict"
    expect send("forum", "RESULTS").contains("\na closed remove overturned\n")
  })
}

test "of an APPEAL and a FORGET that race, just one works" {
  with_closed_reports(() => {
    expect send("forum-2", "AUTH {token("forum")}") == "OK producer forum"
    requests: List<(Text, Text)> = [("forum", "APPEAL a"), ("forum-2", "FORGET a")]
    replies = simulate(only: [], () => tasks.map(requests, ((name, line)) => send(name, line)))
    if send("forum", "STATUS a") == "OK appealed" {
      expect replies == ["OK", "ERR open"]
    } else {
      expect replies == ["ERR missing", "OK"]
    }
  })
}

test "whatever fails, a confirmed appeal is heard, counted once and reported" {
  set_time_limit(120s)
  with_closed_reports(() => {
    for key in ["a", "b", "c"] { expect send("forum", "ACK {key} agreement") == "OK" }
    (appeal_reply, verdict_reply) = simulate(() => {
      reply = send("forum", "APPEAL a")
      case = send("sam", "FETCH")
      if not case.starts_with("OK case ") { return (reply, "") }
      (reply, send("sam", "VERDICT {ticket_in(case)} remove"))
    })

    // Only what wasn't confirmed is sent again.
    reconnect(["root", "forum", "sam"])
    if appeal_reply != "OK" { expect send("forum", "APPEAL a") is "OK" | "ERR final" }
    if verdict_reply != "OK" and send("sam", "FETCH") != "OK none" { review("sam", "remove") }

    expect send("forum", "RESULTS") == "OK 1\na closed remove overturned"
    expect send("root", "AUDIT forum a") == "OK 2\nann keep 100\nsam remove appeal"
    expect send("root", "APPEALS") == "OK 2\nv 0 0 1\nw 0 0 0"
    expect send("sam", "EXPOSURE") == "OK 10 1000"
  })
}
