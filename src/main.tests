// The helpers for the tests in scenes/, which run the real main on a simulated network, disk and
// clock. They're here because only this file can see main.
import server/scenarios { power_loss, start, write_bytes }

pub fn token(name: Str) -> Text { "{name}-0123456789abcdef" }

pub fn tokens(names: [Str]) -> Text { names.map(name => "{name}:{token(name)}").join(",") }

pub fn with_server(scenario: fn()) { with_reviewers(["ann", "bo", "cy", "sam"], scenario) }

pub fn with_reviewers(names: [Str], scenario: fn()) {
  admins = "ADMINS={tokens(["root"])}"
  producers = "PRODUCERS={tokens(["forum", "chat"])}"
  reviewers = "REVIEWERS={tokens(names)}"
  with_tokens([admins, producers, reviewers], scenario)
}

// Each of `variables` is as the environment would have it.
pub fn with_tokens(variables: [Text], scenario: fn()) {
  settings: List<Str> = ["--listen", "127.0.0.1:8090"]
  scenarios.run(main, settings: settings + variables.map(variable => variable[..]), scenario)
}

// Sends a request on the named connection, which stays open. Returns the reply, which is empty if
// there wasn't one.
pub fn send(connection: Str, request: Str) -> Text {
  write_bytes(connection, "{request}\n", 10s).bytes().utf8_lossy().trim_end()
}

// Opens a connection for each user, which has the user's name.
pub fn sign_in(names: [Str]) {
  for name in names { expect send(name, "AUTH {token(name)}").ends_with(" {name}") }
}

pub fn reconnect(names: [Str]) {
  for name in names { scenarios.close(name) }
  sign_in(names)
}

// Cuts the power, starts the server again, and signs these users in.
pub fn restart(names: [Str]) {
  power_loss()
  start([])
  reconnect(names)
}

// Sends each line, and expects an `OK` for it.
pub fn setup(name: Str, lines: [Str]) {
  for line in lines { expect send(name, line) == "OK" }
}

pub fn ticket_in(reply: Str) -> Text {
  expect reply.starts_with("OK case ")
  reply.split(' ').list()[2]
}

pub fn review(name: Str, verdict: Str) {
  expect send(name, "VERDICT {ticket_in(send(name, "FETCH"))} {verdict}") == "OK"
}

// Starts a server that has one report, which needs two reviewers who agree, and costs 10 points.
// Each reviewer can afford one such case.
pub fn with_report(scenario: fn()) {
  with_server(() => {
    sign_in(["root", "forum", "ann", "bo", "cy"])
    expect send("root", "CATEGORY gore 10 66 200 3") == "OK"
    for name in ["ann", "bo", "cy"] { expect send("root", "REVIEWER {name} regular 15 en") == "OK" }
    expect send("forum", "SUBMIT p1 en gore high a crash") == "OK"
    scenario()
  })
}
