// Fetching and answering, through races, faults and a wrong clock.
import tasks
import server/scenarios { move_clock, set_disk_fault, start, write_bytes }
import ../main {
  reconnect, restart, review, send, setup, sign_in, ticket_in, token, with_report, with_reviewers,
  with_server,
}

with scenarios

test "verdicts, exposure and a case in hand survive a power failure" {
  with_report(() => {
    review("ann", "remove")
    case = send("bo", "FETCH")

    restart(["forum", "ann", "bo"])
    expect send("ann", "EXPOSURE") == "OK 10 15"
    expect send("bo", "FETCH") == case
    expect send("bo", "VERDICT {ticket_in(case)} remove") == "OK"
    expect send("forum", "STATUS p1") == "OK closed remove agreement"
  })
}

test "a reviewer with a new token keeps their record, exposure and case in hand" {
  with_server(() => {
    start(["--listen", "127.0.0.1:8090", "--practice", "100"])
    sign_in(["root", "forum", "ann"])
    setup("root", [
      "CATEGORY v 10 75 100 3",
      "REVIEWER ann regular 100 en",
      "PRACTICE q en v keep quiz",
    ])

    expect send("forum", "SUBMIT a en v high a") == "OK"
    expect send("ann", "FETCH").ends_with(" quiz")
    review("ann", "keep")
    case = send("ann", "FETCH")
    expect case.ends_with(" high a")

    start(["REVIEWERS=ann:{token("new")}"])
    reconnect(["root"])
    expect send("ann-old", "AUTH {token("ann")}") == "ERR auth"
    expect send("ann-new", "AUTH {token("new")}") == "OK reviewer ann"
    expect send("ann-new", "FETCH") == case
    expect send("ann-new", "EXPOSURE") == "OK 20 100"
    expect send("root", "RECORD ann") == "OK 105 1 0 20 regular 100 en"
  })
}

test "a case goes to someone else after ten minutes, under a new ticket" {
  with_report(() => {
    ticket = ticket_in(send("ann", "FETCH"))
    move_clock(9m)
    expect send("bo", "FETCH") == "OK none"
    move_clock(1m)
    expect ticket_in(send("bo", "FETCH")) != ticket
    expect send("ann", "VERDICT {ticket} keep") == "ERR ticket"
  })
}

test "a case isn't shown unless its charge was saved" {
  with_report(() => {
    set_disk_fault(:full)
    expect send("ann", "FETCH") == "ERR down"
    set_disk_fault(:ok)
    review("bo", "keep")
    reconnect(["ann"])
    expect send("ann", "EXPOSURE") == "OK 0 15"
  })
}

test "when reviewers fetch at once, only one gets the report" {
  with_report(() => {
    replies = simulate(only: [], () => tasks.map(["ann", "bo", "cy"], name => send(name, "FETCH")))
    expect replies.count(reply => reply == "OK none") == 2
    expect replies.count(reply => reply.starts_with("OK case ")) == 1
  })
}

test "a reviewer with two connections pays once and counts once" {
  with_report(() => {
    expect send("forum", "SUBMIT p2 en gore high another") == "OK"
    expect send("ann-2", "AUTH {token("ann")}") == "OK reviewer ann"
    simulate(only: [], () => {
      cases = tasks.map(["ann", "ann-2"], client => send(client, "FETCH"))
      expect cases[0] == cases[1]
      replies =
        tasks.map(["ann", "ann-2"], client => send(client, "VERDICT {ticket_in(cases[0])} keep"))
      expect replies.sorted() == ["ERR ticket", "OK"]
    })

    expect send("ann", "EXPOSURE") == "OK 10 15"
    expect send("forum", "STATUS p1") == "OK open"
  })
}

test "when a crowd has run out of time, those who write at once count each of them as one pass" {
  set_time_limit(120s)
  crowd = List.filled_by(70, n => "r{n}")
  with_reviewers(crowd.map(name => name[..]), () => {
    sign_in(["root", "forum"])
    expect send("root", "CATEGORY spam 0 51 100 2") == "OK"
    for name in crowd {
      sign_in([name])
      expect send("root", "REVIEWER {name} regular 0 en") == "OK"
      expect send("forum", "SUBMIT {name} en spam low {name}") == "OK"
      expect send(name, "FETCH").ends_with(" {name}")
    }

    // Every report is back, in the order that its time ran out, and has one seat left.
    move_clock(10m)
    replies = simulate(only: [], () => tasks.map(crowd[67..], name => send(name, "FETCH")))
    expect replies.map(reply => reply.cut_last(' ').1 else "").sorted() == ["r0", "r1", "r2"]
    expect send("root", "STATS") == "OK 70 0 0"
    move_clock(10m)
    expect send("r0", "FETCH").ends_with(" r3")
    expect send("root", "STATS") == "OK 67 3 0"
  })
}

// This runs many times, each with a different fault inside `simulate`: a crash, a power loss, a
// full disk or a failed sync, at each write and sync in turn.
test "whatever fails, a case that was shown is paid for once, and a confirmed verdict counts once" {
  set_time_limit(120s)
  with_report(() => {
    review("ann", "remove")
    (case, reply) = simulate(() => {
      shown = send("bo", "FETCH")
      if not shown.starts_with("OK case ") { return (shown, "") }
      (shown, send("bo", "VERDICT {ticket_in(shown)} remove"))
    })

    check_bo_counts_once(case, reply)
  })
}

test "a verdict counts once if it's sent again while the first try is still being saved" {
  with_report(() => {
    review("ann", "remove")
    case = send("bo", "FETCH")
    set_disk_fault(:slow(2s))
    expect write_bytes("bo", "VERDICT {ticket_in(case)} remove\n", 100ms).bytes().is_empty()
    expect send("forum", "STATUS p1") == "OK open"
    check_bo_counts_once(case, "")
  })
}

// `case` and `reply` are what bo was told for his FETCH and his VERDICT.
fn check_bo_counts_once(case: Str, reply: Str) {
  reconnect(["root", "bo"])
  if case.starts_with("OK case ") { expect send("bo", "EXPOSURE") == "OK 10 15" }

  // A write that got no reply may still be on its way to the disk, and only a write waits for it.
  if reply != "OK" {
    again = send("bo", "FETCH")
    if again != "OK none" {
      expect send("bo", "VERDICT {ticket_in(again)} remove") == "OK"
    }
  }

  expect send("root", "AUDIT forum p1") == "OK 2\nann remove 100\nbo remove 100"
  expect send("bo", "EXPOSURE") == "OK 10 15"
}

test "a report from a fast clock waits by its own date, and holds up no other" {
  with_server(() => {
    sign_in(["root", "forum"])
    setup("root", ["CATEGORY v 10 75 100 3", "REVIEWER sam senior 100 en"])

    move_clock(24h * 30)
    expect send("forum", "SUBMIT a en v high a") == "OK"
    move_clock(24h * -30)
    if each(false, true) { restart(["forum"]) }
    expect send("forum", "SUBMIT b en v high b") == "OK"
    if each(false, true) { restart([]) }

    sign_in(["sam"])
    move_clock(14m)
    expect send("sam", "FETCH") == "OK none"
    move_clock(2m)
    expect send("sam", "FETCH").ends_with(" b")
    review("sam", "keep")
    expect send("sam", "FETCH") == "OK none"
    move_clock(24h * 30)
    expect send("sam", "FETCH").ends_with(" a")
  })
}
