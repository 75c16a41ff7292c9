// A CATEGORY that sorts its backlog, through races and faults.
import tasks
import server/scenarios { set_disk_fault, wait }
import ../main { reconnect, restart, review, send, setup, sign_in, token, with_report, with_server }

with scenarios

test "a cut panel has moved the backlog by the time it's confirmed, and that survives a power failure" {
  with_report(() => {
    expect send("forum", "SUBMIT p2 en gore high another") == "OK"
    expect send("root", "CATEGORY gore 10 66 200 0") == "OK"
    expect send("root", "STATS") == "OK 0 2 0"

    restart(["root", "ann"])
    expect send("root", "STATS") == "OK 0 2 0"
    expect send("ann", "FETCH") == "OK none"
  })
}

// Starts a server whose disk is slow, and whose backlog takes several batches. Each report is its
// own post, and only the last is urgent.
fn with_backlog(scenario: fn()) {
  with_server(() => {
    sign_in(["root", "forum", "ann", "sam"])
    expect send("root-2", "AUTH {token("root")}") == "OK admin root"
    setup("root", [
      "CATEGORY v 0 75 100 3",
      "REVIEWER ann regular 0 en",
      "REVIEWER sam senior 0 en",
    ])

    for n in 0..600 { expect send("forum", "SUBMIT p{n} en v low p{n}") == "OK" }
    expect send("forum", "SUBMIT last en v high last") == "OK"
    set_disk_fault(:slow(1s))
    scenario()
  })
}

// Cuts the panel to 0, and calls `meanwhile` once the first batch is being saved.
fn cut_panel(meanwhile: concurrent fn()) {
  _ = tasks.all(
    () => { expect send("root", "CATEGORY v 0 75 100 0") == "OK" },
    () => {
      wait(1.5s)
      meanwhile()
    },
  )
}

test "a FETCH in the middle of a CATEGORY sees the whole backlog sorted" {
  with_backlog(() => cut_panel(() => {
    replies = tasks.map(["ann", "sam"], name => send(name, "FETCH"))
    expect replies[0] == "OK none" and replies[1].ends_with(" last")
  }))
}

test "a panel that's put right while it's still being cut leaves the backlog in order" {
  with_backlog(() => {
    cut_panel(() => { expect send("root-2", "CATEGORY v 0 75 100 3") == "OK" })
    set_disk_fault(:ok)
    expect send("root", "STATS") == "OK 601 0 0"
    review("ann", "keep")
    expect send("ann", "FETCH").ends_with(" p0")
  })
}

test "whatever fails, a cut panel protects regular reviewers, and sending it again finishes the job" {
  set_time_limit(120s)
  with_report(() => {
    expect send("forum", "SUBMIT p2 en gore high another") == "OK"
    reply = simulate(() => send("root", "CATEGORY gore 10 66 200 0"))
    reconnect(["root", "ann"])
    sign_in(["sam"])
    expect send("root", "REVIEWER sam senior 100 en") == "OK"
    if send("root", "CATEGORIES").ends_with(" 0") { expect send("ann", "FETCH") == "OK none" }

    if reply != "OK" { expect send("root", "CATEGORY gore 10 66 200 0") == "OK" }
    expect send("root", "STATS") == "OK 0 2 0"
    expect send("sam", "FETCH").ends_with(" a crash")
  })
}
