// The proofs leave out which report a FETCH chooses, so this runs whole days of work in two worlds.
import random
import ../driver { Driver }

const names: List<Name> = ["ann", "bo", "cy", "di", "sam", "tia"]

// In the second world, every verdict and every practice case's answer is the opposite.
test "reviewers are told the same when every verdict is the opposite" (seed: u32) {
  set_time_limit(120s)
  var rng = random.new(seed), one = Driver(), other = Driver()
  one.setup("root", ["REVIEWER tia senior 100 en"])
  other.setup("root", ["REVIEWER tia senior 100 en"])
  for step in 1..=200 {
    name = names[rng.below(names.size)]
    category = ["spam", "gore"][rng.below(2)]
    urgency = ["high", "low"][rng.below(2)]
    (verdict, opposite) = if rng.chance(0.7) { ("keep", "remove") } else { ("remove", "keep") }
    one.is_practice_turn = rng.chance(0.2)
    other.is_practice_turn = one.is_practice_turn

    match rng.below(23) {
      0 => {
        one.setup("root", ["PRACTICE q{step} en {category} {verdict} post {step}"])
        other.setup("root", ["PRACTICE q{step} en {category} {opposite} post {step}"])
      }
      1..=2 => {
        one.setup("forum", ["SUBMIT p{step} en {category} {urgency} post {step}"])
        other.setup("forum", ["SUBMIT p{step} en {category} {urgency} post {step}"])
      }
      3 => {
        one.now += 6m
        other.now = one.now
      }
      4 => expect one.send(name, "PASS {name}") == other.send(name, "PASS {name}")
      5 => {
        one.max_batches = rng.below(4)
        other.max_batches = one.max_batches
        line = "CATEGORY {category} 5 {51 + rng.below(50)} 200 {rng.below(6)}"
        one.setup("root", [line])
        other.setup("root", [line])
      }
      21..=22 => {
        results = one.send("forum", "RESULTS")
        if rng.choice(results.lines()[1..]) is some(result) {
          line = "APPEAL {result.cut(' ').0}"
          expect one.send("forum", line) == other.send("forum", line)
        }
      }
      6..=13 => expect one.send(name, "FETCH") == other.send(name, "FETCH")
      else => expect one.send(name, "VERDICT {name} {verdict}")
        == other.send(name, "VERDICT {name} {opposite}")
    }

    expect one.send(name, "EXPOSURE") == other.send(name, "EXPOSURE")
  }
}

test "reviewers can't tell an appeal from a report that went straight to a senior" {
  var appealed = Driver(), escalated = Driver()
  appealed.setup("root", ["CATEGORY v 10 75 100 {each(0, 3)}", "REVIEWER zed senior 100 en"])
  appealed.setup("forum", ["SUBMIT a en v high x"])
  appealed.now += 15m
  judge: Name = if appealed.send("forum", "STATUS a") == "OK open" {
    each("ann", "zed")
  } else {
    "zed"
  }

  _ = appealed.review(judge, each("keep", "remove"))
  appealed.setup("forum", ["APPEAL a"])

  escalated.setup("root", ["CATEGORY v 10 75 100 0"])
  escalated.setup("forum", ["SUBMIT a en v high x"])

  ending = each("VERDICT sam keep", "PASS sam")
  for line in ["FETCH", "FETCH", "EXPOSURE", "STATUS a", "APPEALS", ending, ending, "FETCH"] {
    for name in ["bo", "sam"] {
      expect appealed.send(name, line) == escalated.send(name, line)
    }
  }
}
