// An administrator's requests, while reports keep arriving.
import random
import tasks
import server/scenarios { set_disk_fault }
import ../main { send, setup, sign_in, token, with_server }

with scenarios

// Starts a server whose disk takes this long to sync, and that has one urgent threat for ann.
fn with_threat(sync_time: Duration, scenario: fn()) {
  with_server(() => {
    sign_in(["root", "chat", "ann"])
    setup("root", [
      "CATEGORY spam 1 75 100 3",
      "CATEGORY threat 1 75 100 3",
      "REVIEWER ann regular 1000 en",
    ])

    expect send("chat", "SUBMIT u en threat high urgent") == "OK"
    set_disk_fault(:slow(sync_time))
    scenario()
  })
}

// For `length`, each of forum's connections submits spam at random moments, `gap` apart on average.
// A `send` takes a further 100 ms, so 128 connections with a gap of 40 ms send about 800 a second.
fn send_wave(connections: Size, gap: Duration, length: Duration, seed: u32) {
  ends = Clock.monotonic() + length
  _ = tasks.map_index(connections, n => {
    expect send("wave{n}", "AUTH {token("forum")}") == "OK producer forum"
    var rng = random.stream(seed, n), count = 0
    while Clock.monotonic() < ends {
      _ = tasks.sleep(gap * rng.below(200) / 100)
      count += 1
      expect send("wave{n}", "SUBMIT {n}-{count} en spam low spam") == "OK"
    }
  })
}

// Root sends this line, and then ann fetches. Both have to be answered within `limit`.
fn check_both_are_answered(line: Str, limit: Duration) {
  began = Clock.monotonic()
  (reply, case) = tasks.all(
    () => send("root", line),
    () => {
      _ = tasks.sleep(1ms)
      send("ann", "FETCH")
    },
  )

  expect Clock.monotonic() - began <= limit
  expect reply.starts_with("OK") and case.ends_with(" urgent")
}

test "a CATEGORY in the middle of a wave finishes, and keeps no reviewer waiting" {
  set_time_limit(120s)
  panel = each(3, 0)
  with_threat(10ms, () => {
    _ = tasks.all(
      () => send_wave(128, 40ms, 3.5s, 1),
      () => {
        _ = tasks.sleep(1s)
        check_both_are_answered("CATEGORY spam 1 75 100 {panel}", 2s)
        if panel == 0 { expect send("root", "STATS").starts_with("OK 1 ") }
      },
    )

    if panel == 0 { expect send("root", "STATS").starts_with("OK 1 ") }
  })
}

// What's waiting when the request comes fits in one batch, so it has only a few syncs to wait for.
test "however slow the disk and long the wave, no request of root's holds up reviewing" (
  seed: u32,
) {
  set_time_limit(120s)
  var rng = random.new(seed)
  sync_time = 50ms * rng.between(1, 10)
  connections = rng.between(1, 16)
  lines = [
    "CATEGORY spam 1 75 100 {rng.below(4)}",
    "CATEGORY threat 1 75 100 2",
    "REVIEWER ann regular 500 en",
    "PRACTICE q de spam keep quiz",
    "PURGE forum 0",
  ]
  line = lines[if rng.chance(0.5) { 0 } else { rng.below(lines.size) }]
  with_threat(sync_time, () => {
    _ = tasks.all(
      () => send_wave(connections, sync_time / 4, sync_time * 20, seed),
      () => {
        _ = tasks.sleep(sync_time * 4)
        check_both_are_answered(line, sync_time * 12)
      },
    )
  })
}
