// These tests run the real main on a simulated network, disk and clock.
import net
import random
import tasks
import server/scenarios {
  checkpoint, move_clock, power_loss, send_sigterm, set_disk_fault, start, wait, write_bytes,
}

with scenarios

fn token(name: Str) -> Text { "{name}-0123456789abcdef" }

fn tokens(names: [Str]) -> Text { names.map(name => "{name}:{token(name)}").join(",") }

fn with_server(scenario: fn()) { with_reviewers(["ann", "bo", "cy", "sam"], scenario) }

fn with_reviewers(names: [Str], scenario: fn()) {
  admins = "ADMINS={tokens(["root"])}"
  producers = "PRODUCERS={tokens(["forum", "chat"])}"
  reviewers = "REVIEWERS={tokens(names)}"
  scenarios.run(
    main,
    settings: ["--listen", "127.0.0.1:8090", admins, producers, reviewers],
    scenario,
  )
}

// Sends a request on the named connection, which stays open. Returns the reply, which is empty if
// there wasn't one.
fn send(connection: Str, request: Str) -> Text {
  write_bytes(connection, "{request}\n", 10s).bytes().utf8_lossy().trim_end()
}

// Opens a connection for each user, which has the user's name.
fn sign_in(names: [Str]) {
  for name in names { expect send(name, "AUTH {token(name)}").ends_with(" {name}") }
}

fn reconnect(names: [Str]) {
  for name in names { scenarios.close(name) }
  sign_in(names)
}

// Cuts the power, starts the server again, and signs these users in.
fn restart(names: [Str]) {
  power_loss()
  start([])
  reconnect(names)
}

// Sends each line, and expects an `OK` for it.
fn setup(name: Str, lines: [Str]) {
  for line in lines { expect send(name, line) == "OK" }
}

fn ticket_in(reply: Str) -> Text {
  expect reply.starts_with("OK case ")
  reply.split(' ').list()[2]
}

fn review(name: Str, verdict: Str) {
  expect send(name, "VERDICT {ticket_in(send(name, "FETCH"))} {verdict}") == "OK"
}

// ## Connections

test "a token decides who a client is, and what it may do" {
  with_server(() => {
    expect send("a", "AUTH {token("root")}") == "OK admin root"
    expect send("b", "AUTH {token("forum")}") == "OK producer forum"
    expect send("c", "AUTH {token("ann")}") == "OK reviewer ann"
    for client in ["b", "c"] {
      expect send(client, "CATEGORY spam 0 60 150 3") == "ERR forbidden"
    }

    expect send("a", "CATEGORIES") == "OK 0"
  })
}

// Wrong tries are limited only for a short token from a public address. Here each role's name is
// also a user's name and their token, and ann has a long one.
fn with_public_clients(scenario: fn()) {
  reviewers = "REVIEWERS=reviewer:reviewer,{tokens(["ann"])}"
  settings: List<Str> = [
    "--listen",
    "127.0.0.1:8090",
    "ADMINS=admin:admin",
    "PRODUCERS=producer:producer",
    reviewers,
  ]
  scenarios.run(main, settings: settings, () => {
    // The listener asks too, as often as it likes, so some of these answers are left over.
    for _ in 0..1_000 {
      Net.peer_key.answer_next(some(net.PeerKey { network: 1, subnet: 1, is_public: true }))
    }

    scenario()
  })
}

test "a reviewer who signs in often isn't taken for a guesser" {
  with_public_clients(() => {
    for n in 0..40 {
      expect send("c{n}", "AUTH reviewer") == "OK reviewer reviewer"
    }
  })
}

test "a short token is refused exactly when its address has made 30 wrong tries, in any role" {
  role = each("admin", "producer", "reviewer")
  wrong_tries = each(0, 29, 30)
  with_public_clients(() => {
    for n in 0..40 { expect send("right{n}", "AUTH {role}") == "OK {role} {role}" }
    refusals = tasks.map_index(wrong_tries, n => send("wrong{n}", "AUTH guess{n}"))
    expect refusals.all(reply => reply == "ERR auth")
    expect (send("last", "AUTH {role}") == "ERR auth") == (wrong_tries == 30)
    sign_in(["ann"])
  })
}

test "a client that doesn't sign in first is disconnected" {
  with_server(() => {
    first_line = each("AUTH wrong", "AUTH ", "AUTH", "CATEGORIES", "")
    reply = write_bytes("stranger", "{first_line}\nAUTH {token("root")}\n", 1s)
    expect reply.bytes() == "ERR auth\n"
    expect reply.is_closed()
  })
}

test "a line that's too long or isn't a command closes the connection" {
  with_server(() => {
    sign_in(["root"])
    for (line, error) in [("HELLO", "unknown"), ("x".repeat(8_193), "too_long")] {
      reply = write_bytes("root", "{line}\nCATEGORY spam 0 60 150 3\n", 1s)
      expect reply.bytes() == "ERR {error}\n"
      expect reply.is_closed()
      reconnect(["root"])
    }

    expect send("root", "CATEGORIES") == "OK 0"
  })
}

test "a connection that doesn't sign in is closed after 30 seconds, and one that has isn't" {
  with_server(() => {
    sign_in(["root"])
    expect not write_bytes("silent", "", 29s).is_closed()
    reply = write_bytes("silent", "", 2s)
    expect reply.is_closed() and reply.bytes().is_empty()
    expect send("root", "STATS") == "OK 0 0 0"
  })
}

test "a category is checked, and survives a power failure" {
  with_server(() => {
    sign_in(["root"])
    expect send("root", "CATEGORY spam 0 60 150") == "ERR args"
    expect send("root", "CATEGORY spam 0 50 150 3") == "ERR bad"
    expect send("root", "CATEGORY spam 0 60 150 3") == "OK"

    restart(["root"])
    expect send("root", "CATEGORIES") == "OK 1\nspam 0 60 150 3"
  })
}

test "a shutdown doesn't wait for an idle client" {
  with_server(() => {
    sign_in(["ann"])
    since = checkpoint()
    send_sigterm()
    expect since.exit_codes() == [0]
    expect checkpoint().at - since.at < 1000
  })
}

// ## Reviewing

// Starts a server that has one report, which needs two reviewers who agree, and costs 10 points.
// Each reviewer can afford one such case.
fn with_report(scenario: fn()) {
  with_server(() => {
    sign_in(["root", "forum", "ann", "bo", "cy"])
    expect send("root", "CATEGORY gore 10 66 200 3") == "OK"
    for name in ["ann", "bo", "cy"] { expect send("root", "REVIEWER {name} regular 15 en") == "OK" }
    expect send("forum", "SUBMIT p1 en gore high a crash") == "OK"
    scenario()
  })
}

test "verdicts, exposure and a case in hand survive a power failure" {
  with_report(() => {
    review("ann", "remove")
    case = send("bo", "FETCH")

    restart(["forum", "ann", "bo"])
    expect send("ann", "EXPOSURE") == "OK 10 15"
    expect send("bo", "FETCH") == case
    expect send("bo", "VERDICT {ticket_in(case)} remove") == "OK"
    expect send("forum", "STATUS p1") == "OK closed remove agreement"
  })
}

test "a reviewer with a new token keeps their record, exposure and case in hand" {
  with_server(() => {
    start(["--listen", "127.0.0.1:8090", "--practice", "100"])
    sign_in(["root", "forum", "ann"])
    setup("root", [
      "CATEGORY v 10 75 100 3",
      "REVIEWER ann regular 100 en",
      "PRACTICE q en v keep quiz",
    ])

    expect send("forum", "SUBMIT a en v high a") == "OK"
    expect send("ann", "FETCH").ends_with(" quiz")
    review("ann", "keep")
    case = send("ann", "FETCH")
    expect case.ends_with(" high a")

    start(["REVIEWERS=ann:{token("new")}"])
    reconnect(["root"])
    expect send("ann-old", "AUTH {token("ann")}") == "ERR auth"
    expect send("ann-new", "AUTH {token("new")}") == "OK reviewer ann"
    expect send("ann-new", "FETCH") == case
    expect send("ann-new", "EXPOSURE") == "OK 20 100"
    expect send("root", "RECORD ann") == "OK 105 1 0 20 regular 100 en"
  })
}

test "a case goes to someone else after ten minutes, under a new ticket" {
  with_report(() => {
    ticket = ticket_in(send("ann", "FETCH"))
    move_clock(9m)
    expect send("bo", "FETCH") == "OK none"
    move_clock(1m)
    expect ticket_in(send("bo", "FETCH")) != ticket
    expect send("ann", "VERDICT {ticket} keep") == "ERR ticket"
  })
}

test "a case isn't shown unless its charge was saved" {
  with_report(() => {
    set_disk_fault(:full)
    expect send("ann", "FETCH") == "ERR down"
    set_disk_fault(:ok)
    review("bo", "keep")
    reconnect(["ann"])
    expect send("ann", "EXPOSURE") == "OK 0 15"
  })
}

test "when reviewers fetch at once, only one gets the report" {
  with_report(() => {
    replies = simulate(only: [], () => tasks.map(["ann", "bo", "cy"], name => send(name, "FETCH")))
    expect replies.count(reply => reply == "OK none") == 2
    expect replies.count(reply => reply.starts_with("OK case ")) == 1
  })
}

test "a reviewer with two connections pays once and counts once" {
  with_report(() => {
    expect send("forum", "SUBMIT p2 en gore high another") == "OK"
    expect send("ann-2", "AUTH {token("ann")}") == "OK reviewer ann"
    simulate(only: [], () => {
      cases = tasks.map(["ann", "ann-2"], client => send(client, "FETCH"))
      expect cases[0] == cases[1]
      replies =
        tasks.map(["ann", "ann-2"], client => send(client, "VERDICT {ticket_in(cases[0])} keep"))
      expect replies.sorted() == ["ERR ticket", "OK"]
    })

    expect send("ann", "EXPOSURE") == "OK 10 15"
    expect send("forum", "STATUS p1") == "OK open"
  })
}

test "when a crowd has run out of time, those who write at once count each of them as one pass" {
  set_time_limit(120s)
  crowd = List.filled_by(70, n => "r{n}")
  with_reviewers(crowd.map(name => name[..]), () => {
    sign_in(["root", "forum"])
    expect send("root", "CATEGORY spam 0 51 100 2") == "OK"
    for name in crowd {
      sign_in([name])
      expect send("root", "REVIEWER {name} regular 0 en") == "OK"
      expect send("forum", "SUBMIT {name} en spam low {name}") == "OK"
      expect send(name, "FETCH").ends_with(" {name}")
    }

    // Every report is back, in the order that its time ran out, and has one seat left.
    move_clock(10m)
    replies = simulate(only: [], () => tasks.map(crowd[67..], name => send(name, "FETCH")))
    expect replies.map(reply => reply.cut_last(' ').1 else "").sorted() == ["r0", "r1", "r2"]
    expect send("root", "STATS") == "OK 70 0 0"
    move_clock(10m)
    expect send("r0", "FETCH").ends_with(" r3")
    expect send("root", "STATS") == "OK 67 3 0"
  })
}

test "a cut panel has moved the backlog by the time it's confirmed, and that survives a power failure" {
  with_report(() => {
    expect send("forum", "SUBMIT p2 en gore high another") == "OK"
    expect send("root", "CATEGORY gore 10 66 200 0") == "OK"
    expect send("root", "STATS") == "OK 0 2 0"

    restart(["root", "ann"])
    expect send("root", "STATS") == "OK 0 2 0"
    expect send("ann", "FETCH") == "OK none"
  })
}

// Starts a server whose disk is slow, and whose backlog takes several batches. Each report is its
// own post, and only the last is urgent.
fn with_backlog(scenario: fn()) {
  with_server(() => {
    sign_in(["root", "forum", "ann", "sam"])
    expect send("root-2", "AUTH {token("root")}") == "OK admin root"
    setup("root", [
      "CATEGORY v 0 75 100 3",
      "REVIEWER ann regular 0 en",
      "REVIEWER sam senior 0 en",
    ])

    for n in 0..600 { expect send("forum", "SUBMIT p{n} en v low p{n}") == "OK" }
    expect send("forum", "SUBMIT last en v high last") == "OK"
    set_disk_fault(:slow(1s))
    scenario()
  })
}

// Cuts the panel to 0, and calls `meanwhile` once the first batch is being saved.
fn cut_panel(meanwhile: concurrent fn()) {
  _ = tasks.all(
    () => { expect send("root", "CATEGORY v 0 75 100 0") == "OK" },
    () => {
      wait(1.5s)
      meanwhile()
    },
  )
}

test "a FETCH in the middle of a CATEGORY sees the whole backlog sorted" {
  with_backlog(() => cut_panel(() => {
    replies = tasks.map(["ann", "sam"], name => send(name, "FETCH"))
    expect replies[0] == "OK none" and replies[1].ends_with(" last")
  }))
}

test "a panel that's put right while it's still being cut leaves the backlog in order" {
  with_backlog(() => {
    cut_panel(() => { expect send("root-2", "CATEGORY v 0 75 100 3") == "OK" })
    set_disk_fault(:ok)
    expect send("root", "STATS") == "OK 601 0 0"
    review("ann", "keep")
    expect send("ann", "FETCH").ends_with(" p0")
  })
}

test "whatever fails, a cut panel protects regular reviewers, and sending it again finishes the job" {
  set_time_limit(120s)
  with_report(() => {
    expect send("forum", "SUBMIT p2 en gore high another") == "OK"
    reply = simulate(() => send("root", "CATEGORY gore 10 66 200 0"))
    reconnect(["root", "ann"])
    sign_in(["sam"])
    expect send("root", "REVIEWER sam senior 100 en") == "OK"
    if send("root", "CATEGORIES").ends_with(" 0") { expect send("ann", "FETCH") == "OK none" }

    if reply != "OK" { expect send("root", "CATEGORY gore 10 66 200 0") == "OK" }
    expect send("root", "STATS") == "OK 0 2 0"
    expect send("sam", "FETCH").ends_with(" a crash")
  })
}

// This runs many times, each with a different fault inside `simulate`: a crash, a power loss, a
// full disk or a failed sync, at each write and sync in turn.
test "whatever fails, a case that was shown is paid for once, and a confirmed verdict counts once" {
  set_time_limit(120s)
  with_report(() => {
    review("ann", "remove")
    (case, reply) = simulate(() => {
      shown = send("bo", "FETCH")
      if not shown.starts_with("OK case ") { return (shown, "") }
      (shown, send("bo", "VERDICT {ticket_in(shown)} remove"))
    })

    check_bo_counts_once(case, reply)
  })
}

test "a verdict counts once if it's sent again while the first try is still being saved" {
  with_report(() => {
    review("ann", "remove")
    case = send("bo", "FETCH")
    set_disk_fault(:slow(2s))
    expect write_bytes("bo", "VERDICT {ticket_in(case)} remove\n", 100ms).bytes().is_empty()
    expect send("forum", "STATUS p1") == "OK open"
    check_bo_counts_once(case, "")
  })
}

// `case` and `reply` are what bo was told for his FETCH and his VERDICT.
fn check_bo_counts_once(case: Str, reply: Str) {
  reconnect(["root", "bo"])
  if case.starts_with("OK case ") { expect send("bo", "EXPOSURE") == "OK 10 15" }

  // A write that got no reply may still be on its way to the disk, and only a write waits for it.
  if reply != "OK" {
    again = send("bo", "FETCH")
    if again != "OK none" {
      expect send("bo", "VERDICT {ticket_in(again)} remove") == "OK"
    }
  }

  expect send("root", "AUDIT forum p1") == "OK 2\nann remove 100\nbo remove 100"
  expect send("bo", "EXPOSURE") == "OK 10 15"
}

test "a report from a fast clock waits by its own date, and holds up no other" {
  with_server(() => {
    sign_in(["root", "forum"])
    setup("root", ["CATEGORY v 10 75 100 3", "REVIEWER sam senior 100 en"])

    move_clock(24h * 30)
    expect send("forum", "SUBMIT a en v high a") == "OK"
    move_clock(24h * -30)
    if each(false, true) { restart(["forum"]) }
    expect send("forum", "SUBMIT b en v high b") == "OK"
    if each(false, true) { restart([]) }

    sign_in(["sam"])
    move_clock(14m)
    expect send("sam", "FETCH") == "OK none"
    move_clock(2m)
    expect send("sam", "FETCH").ends_with(" b")
    review("sam", "keep")
    expect send("sam", "FETCH") == "OK none"
    move_clock(24h * 30)
    expect send("sam", "FETCH").ends_with(" a")
  })
}

// ## Waves

// Starts a server whose disk takes this long to sync, and that has one urgent threat for ann.
fn with_threat(sync_time: Duration, scenario: fn()) {
  with_server(() => {
    sign_in(["root", "chat", "ann"])
    setup("root", [
      "CATEGORY spam 1 75 100 3",
      "CATEGORY threat 1 75 100 3",
      "REVIEWER ann regular 1000 en",
    ])

    expect send("chat", "SUBMIT u en threat high urgent") == "OK"
    set_disk_fault(:slow(sync_time))
    scenario()
  })
}

// For `length`, each of forum's connections submits spam at random moments, `gap` apart on average.
// A `send` takes a further 100 ms, so 128 connections with a gap of 40 ms send about 800 a second.
fn send_wave(connections: Size, gap: Duration, length: Duration, seed: u32) {
  ends = Clock.monotonic() + length
  _ = tasks.map_index(connections, n => {
    expect send("wave{n}", "AUTH {token("forum")}") == "OK producer forum"
    var rng = random.stream(seed, n), count = 0
    while Clock.monotonic() < ends {
      _ = tasks.sleep(gap * rng.below(200) / 100)
      count += 1
      expect send("wave{n}", "SUBMIT {n}-{count} en spam low spam") == "OK"
    }
  })
}

// Root sends this line, and then ann fetches. Both have to be answered within `limit`.
fn check_both_are_answered(line: Str, limit: Duration) {
  began = Clock.monotonic()
  (reply, case) = tasks.all(
    () => send("root", line),
    () => {
      _ = tasks.sleep(1ms)
      send("ann", "FETCH")
    },
  )

  expect Clock.monotonic() - began <= limit
  expect reply.starts_with("OK") and case.ends_with(" urgent")
}

test "a CATEGORY in the middle of a wave finishes, and keeps no reviewer waiting" {
  set_time_limit(120s)
  panel = each(3, 0)
  with_threat(10ms, () => {
    _ = tasks.all(
      () => send_wave(128, 40ms, 3.5s, 1),
      () => {
        _ = tasks.sleep(1s)
        check_both_are_answered("CATEGORY spam 1 75 100 {panel}", 2s)
        if panel == 0 { expect send("root", "STATS").starts_with("OK 1 ") }
      },
    )

    if panel == 0 { expect send("root", "STATS").starts_with("OK 1 ") }
  })
}

// What's waiting when the request comes fits in one batch, so it has only a few syncs to wait for.
test "however slow the disk and long the wave, no request of root's holds up reviewing" (
  seed: u32,
) {
  set_time_limit(120s)
  var rng = random.new(seed)
  sync_time = 50ms * rng.between(1, 10)
  connections = rng.between(1, 16)
  lines = [
    "CATEGORY spam 1 75 100 {rng.below(4)}",
    "CATEGORY threat 1 75 100 2",
    "REVIEWER ann regular 500 en",
    "PRACTICE q de spam keep quiz",
    "PURGE forum 0",
  ]
  line = lines[if rng.chance(0.5) { 0 } else { rng.below(lines.size) }]
  with_threat(sync_time, () => {
    _ = tasks.all(
      () => send_wave(connections, sync_time / 4, sync_time * 20, seed),
      () => {
        _ = tasks.sleep(sync_time * 4)
        check_both_are_answered(line, sync_time * 12)
      },
    )
  })
}

// ## Appeals

// Starts a server on which ann has closed the reports a, b and c with `keep`. Sam and tia are
// senior.
fn with_closed_reports(scenario: fn()) {
  with_reviewers(["ann", "sam", "tia"], () => {
    sign_in(["root", "forum", "ann", "sam", "tia"])
    setup("root", [
      "CATEGORY v 10 75 100 3",
      "CATEGORY w 10 75 100 3",
      "REVIEWER ann regular 1000 en",
      "REVIEWER sam senior 1000 en",
      "REVIEWER tia senior 1000 en",
    ])

    for key in ["a", "b", "c"] {
      expect send("forum", "SUBMIT {key} en v normal {key}") == "OK"
      review("ann", "keep")
    }

    scenario()
  })
}

test "appeals, their totals and acknowledgements survive a power failure" {
  with_closed_reports(() => {
    for key in ["a", "b", "c"] { expect send("forum", "APPEAL {key}") == "OK" }
    restart(["root", "forum", "sam"])
    for verdict in ["keep", "remove"] { review("sam", verdict) }
    case = send("sam", "FETCH")
    expect send("forum", "ACK b overturned") == "OK"

    restart(["root", "forum"])
    expect send("forum", "RESULTS") == "OK 1\na closed keep upheld"
    expect send("root", "AUDIT forum b") == "OK 2\nann keep 100\nsam remove appeal"
    expect send("forum", "APPEAL b") == "ERR final"
    expect send("root", "APPEALS") == "OK 2\nv 1 1 1\nw 0 0 0"
    for key in ["a", "b"] { expect send("forum", "FORGET {key}") == "OK" }

    restart(["root", "sam"])
    expect send("root", "APPEALS") == "OK 2\nv 1 1 1\nw 0 0 0"
    expect send("sam", "FETCH") == case
  })
}

test "an appeal that's sent twice at once is heard by one senior" {
  with_closed_reports(() => {
    expect send("forum-2", "AUTH {token("forum")}") == "OK producer forum"
    simulate(only: [], () => {
      expect tasks.map(["forum", "forum-2"], client => send(client, "APPEAL a")) == ["OK", "OK"]
      replies = tasks.map(["sam", "tia"], name => send(name, "FETCH"))
      expect replies.count(reply => reply == "OK none") == 1
    })

    expect send("root", "APPEALS") == "OK 2\nv 1 0 0\nw 0 0 0"
  })
}

test "a late ACK that races with an appeal's verdict doesn't hide its result" {
  with_closed_reports(() => {
    expect send("forum", "APPEAL a") == "OK"
    verdict = "VERDICT {ticket_in(send("sam", "FETCH"))} remove"
    requests: List<(Text, Text)> = [("sam", verdict), ("forum", "ACK a agreement")]
    replies = simulate(only: [], () => tasks.map(requests, ((name, line)) => send(name, line)))
    expect replies[0] == "OK" and replies[1] is "ERR open" | "ERR conflict"
    expect send("forum", "RESULTS").contains("\na closed remove overturned\n")
  })
}

test "of an APPEAL and a FORGET that race, just one works" {
  with_closed_reports(() => {
    expect send("forum-2", "AUTH {token("forum")}") == "OK producer forum"
    requests: List<(Text, Text)> = [("forum", "APPEAL a"), ("forum-2", "FORGET a")]
    replies = simulate(only: [], () => tasks.map(requests, ((name, line)) => send(name, line)))
    if send("forum", "STATUS a") == "OK appealed" {
      expect replies == ["OK", "ERR open"]
    } else {
      expect replies == ["ERR missing", "OK"]
    }
  })
}

test "whatever fails, a confirmed appeal is heard, counted once and reported" {
  set_time_limit(120s)
  with_closed_reports(() => {
    for key in ["a", "b", "c"] { expect send("forum", "ACK {key} agreement") == "OK" }
    (appeal_reply, verdict_reply) = simulate(() => {
      reply = send("forum", "APPEAL a")
      case = send("sam", "FETCH")
      if not case.starts_with("OK case ") { return (reply, "") }
      (reply, send("sam", "VERDICT {ticket_in(case)} remove"))
    })

    // Only what wasn't confirmed is sent again.
    reconnect(["root", "forum", "sam"])
    if appeal_reply != "OK" { expect send("forum", "APPEAL a") is "OK" | "ERR final" }
    if verdict_reply != "OK" and send("sam", "FETCH") != "OK none" { review("sam", "remove") }

    expect send("forum", "RESULTS") == "OK 1\na closed remove overturned"
    expect send("root", "AUDIT forum a") == "OK 2\nann keep 100\nsam remove appeal"
    expect send("root", "APPEALS") == "OK 2\nv 0 0 1\nw 0 0 0"
    expect send("sam", "EXPOSURE") == "OK 10 1000"
  })
}

// ## Purging

// Starts a server on which one verdict of ann's closes a report.
fn with_ann(scenario: fn()) {
  with_server(() => {
    sign_in(["root", "forum", "ann"])
    expect send("root", "CATEGORY v 1 75 100 3") == "OK"
    expect send("root", "REVIEWER ann regular 10000 en") == "OK"
    scenario()
  })
}

fn settle(key: Str) {
  expect send("forum", "SUBMIT {key} en v normal {key}") == "OK"
  review("ann", "keep")
  expect send("forum", "ACK {key} agreement") == "OK"
}

test "ages and deletions survive a power failure" {
  with_ann(() => {
    settle("a")
    wait(10s)
    settle("b")

    restart(["root"])
    expect send("root", "PURGE forum 3600") == "OK 0"
    expect send("root", "PURGE forum 8") == "OK 1"

    restart(["forum"])
    expect send("forum", "STATUS a") == "ERR missing"
    expect send("forum", "STATUS b") == "OK closed keep agreement"
  })
}

test "one request deletes a thousand reports, the longest closed first" {
  set_time_limit(120s)
  with_ann(() => {
    for n in 1..=200 { settle("z{n}") }
    wait(2s)
    for n in 1..=1_000 { settle("a{n}") }

    expect send("root", "PURGE forum 0") == "OK 1000"
    for n in 1..=200 { expect send("forum", "STATUS z{n}") == "ERR missing" }
    for reply in ["OK 200", "OK 0"] { expect send("root", "PURGE forum 0") == reply }
  })
}

test "of an APPEAL and a PURGE that race, just one works" {
  with_ann(() => {
    settle("a")
    requests: List<(Text, Text)> = [("forum", "APPEAL a"), ("root", "PURGE forum 0")]
    replies = simulate(only: [], () => tasks.map(requests, ((name, line)) => send(name, line)))
    if send("forum", "STATUS a") == "OK appealed" {
      expect replies == ["OK", "OK 0"]
    } else {
      expect replies == ["ERR missing", "OK 1"]
    }
  })
}

test "two purges and a FORGET that race delete each report once" {
  with_ann(() => {
    for key in ["a", "b", "c"] { settle(key) }
    expect send("root-2", "AUTH {token("root")}") == "OK admin root"
    requests: List<(Text, Text)> = [
      ("root", "PURGE forum 0"),
      ("root-2", "PURGE forum 0"),
      ("forum", "FORGET b"),
    ]
    replies = simulate(only: [], () => tasks.map(requests, ((name, line)) => send(name, line)))
    expect replies.sorted() == ["OK", "OK 0", "OK 2"]
      or replies.sorted() == ["ERR missing", "OK 0", "OK 3"]
    expect send("root", "STATS") == "OK 0 0 0"
  })
}

test "whatever fails, a report is purged whole or not at all, and a younger one stays" {
  set_time_limit(120s)
  with_ann(() => {
    for key in ["a", "b"] { settle(key) }
    move_clock(48h)
    settle("young")
    reply = simulate(() => send("root", "PURGE forum 86400"))

    // Sending a report again is accepted only if it has its post, or if all of it is gone.
    reconnect(["root", "forum"])
    if reply.starts_with("OK") {
      expect reply == "OK 2" and send("root", "STATS") == "OK 0 0 1"
    }

    expect send("forum", "SUBMIT a en v normal a") == "OK"
    was_purged = send("forum", "STATUS a") == "OK open"
    if not was_purged { expect send("root", "AUDIT forum a") == "OK 1\nann keep 100" }

    expect send("root", "PURGE forum 86400") == if was_purged { "OK 0" } else { "OK 2" }
    expect send("forum", "STATUS b") == "ERR missing"
    expect send("forum", "STATUS young") == "OK closed keep agreement"
  })
}
