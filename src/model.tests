// Compares the server with a slow, plain model of README.md, which shares no code with it.
import random
import ./driver { Driver, reports_per_batch }

data Policy { cost: Int, percent: Int, weight: Int, panel: Int }
data Vote { name: Text, verdict: Text, weight: Int }
data Quiz { language: Text, category: Text, answer: Text, post: Text }

data Item {
  key: Text,
  language: Text,
  category: Text,
  urgency: Text,
  since: Moment,  // when it last joined the queue, or was decided
  status: Text = "open",
  is_held: Bool = false,
  asked: List<Text> = [],
  votes: List<Vote> = [],
  audit: List<Text> = [],
  contested: Text? = none,  // the verdict that was appealed
  is_read: Bool = false,
}

data Lease { reply: Text, category: Text, language: Text, ends: Moment, key: Text, known: Text? }

data Person {
  is_senior: Bool = false,
  allowance: Int = 0,
  languages: Text = "",
  handed: List<(Moment, Int)> = [],
  marks: List<Bool> = [],
  quizzed: List<Text> = [],
  lease: Lease? = none,
}

data Model {
  now: Moment,
  policies: Map<Text, Policy> = Map(),
  people: Map<Text, Person> = Map(),
  quizzes: List<Quiz> = [],
  items: List<Item> = [],  // in the order that they last joined the queue
  heard: List<Text> = [],  // each decided appeal's category, and the last word of its status
}

fn Model.policy(self, name: Str) -> Policy { @policies.get(name) else panic("no such category") }
fn Model.person(self, name: Str) -> Person { @people.get(name) else panic("no such person") }

fn still_counts(time: Moment, now: Moment) -> Bool {
  now.seconds() < (time.seconds() + 86_400).round_up(900)
}

fn Person.spent(self, now: Moment) -> Int {
  @handed.sum(((time, cost)) => if still_counts(time, now) { cost } else { 0 })
}

fn Person.weight(self) -> Int {
  max(100 + @marks.last_items(20).sum(is_right => if is_right { 5 } else { -15 }), 0)
}

fn wins(votes: [Vote], verdict: Str, policy: Policy) -> Bool {
  behind = votes.filter(vote => vote.verdict == verdict).sum(vote => vote.weight)
  behind >= policy.weight and behind * 100 >= votes.sum(vote => vote.weight) * policy.percent
}

fn Item.is_closed(self) -> Bool { @status.starts_with("closed ") }

fn Item.status_under(self, policy: Policy) -> Text {
  if @status == "appealed" { return "appealed" }
  for verdict in ["keep", "remove"] {
    var votes = copy @votes
    for _ in @asked.size..policy.panel { votes.push(Vote { name: "", verdict, weight: 200 }) }
    if @asked.size < policy.panel and wins(votes, verdict, policy) { return "open" }
  }

  "escalated"
}

// It's cut short once it has looked at `reach` reports.
fn Model.set_policy(edit self, category: Str, policy: Policy, reach: Int) {
  @policies[category] = policy
  var stayed = List<Item>(), moved = List<Item>(), seen = 0
  for item in @items {
    applies = item.category == category and not item.is_held and not item.is_closed()
    if applies { seen += 1 }
    status = item.status_under(policy)
    if applies and seen <= reach and status != item.status {
      moved.push(Item { ..item, status, since: @now })
    } else {
      stayed.push(item)
    }
  }

  @items = stayed + moved
}

// `how` is a verdict, "pass" or "back".
fn Model.release(edit self, name: Str, how: Str) {
  var person = @person(name)
  lease = person.lease.take() else panic("no lease")
  is_verdict = how is "keep" | "remove"
  if lease.known is some(known) and is_verdict { person.marks.push(how == known) }
  @people[name] = person
  if lease.known is not none { return }

  var item = @items.remove(@items.find_where(item => item.key == lease.key) else panic("lost"))
  policy = @policy(item.category)
  item.is_held = false
  item.since = @now
  if how != "back" { item.asked.push(name) }
  if is_verdict {
    item.votes.push(Vote { name, verdict: how, weight: person.weight() })
  }

  if is_verdict and item.contested is some(first) {
    result = if first == how { "upheld" } else { "overturned" }
    item.status = "closed {how} {result}"
    item.audit.push("{name} {how} appeal")
    @heard.push("{item.category} {result}")
  } else if is_verdict and person.is_senior {
    item.status = "closed {how} senior"
    item.audit.push("{name} {how} senior")
  } else {
    if is_verdict { item.audit.push("{name} {how} {person.weight()}") }
    item.status = item.status_under(policy)
    for verdict in ["keep", "remove"] {
      if is_verdict and wins(item.votes, verdict, policy) {
        item.status = "closed {verdict} agreement"
      }
    }
  }

  @items.push(item)
}

fn Model.expire(edit self) {
  var late = List<(Moment, Text)>()
  for name, person in @people {
    if person.lease is some(lease) and lease.ends <= @now { late.push((lease.ends, name)) }
  }

  for (_, name) in late.sorted() {
    @release(name, if @person(name).is_senior { "back" } else { "pass" })
  }
}

fn Model.may_hand(self, name: Str, item: Item) -> Bool {
  person = @person(name)
  policy = @policy(item.category)
  patience = if item.urgency == "high" { 15m } else if item.urgency == "normal" { 4h } else { 24h }
  suits_rank = match item.status[..] {
    "open" if person.is_senior => @now - item.since >= patience
    "open" => item.status_under(policy) == "open"
    "escalated" | "appealed" => person.is_senior
    else => false
  }

  suits_rank
    and not item.is_held
    and not item.asked.has(name)
    and person.languages.contains(item.language)
    and (policy.cost == 0 or person.spent(@now) + policy.cost <= person.allowance)
}

// Any practice case that they haven't had is right, so it takes the one in `shown` if it can.
fn Model.fetch(edit self, name: Str, is_practice_turn: Bool, shown: Str) -> Text {
  var person = @person(name)
  if person.lease is some(lease) { return lease.reply }

  item = copy (@items.filter(item => @may_hand(name, item)).min_by(item => {
    is_open = item.status == "open"
    (item.urgency != "high", item.urgency == "low", is_open, is_open and item.asked.is_empty())
  }) else return "OK none")

  unseen = @quizzes.filter(quiz => {
    is_practice_turn
      and not person.is_senior
      and (quiz.language, quiz.category) == (item.language, item.category)
      and not person.quizzed.has(quiz.post)
  })

  quiz = copy (unseen.first_where(quiz => shown.ends_with(" {quiz.post}")) else unseen.first())
  post = quiz?.post else item.key
  person.quizzed.push(post)
  for edit other in @items {
    if other.key == post { other.is_held = true }
  }

  Item { key, language, category, urgency, .. } = item
  reply = "OK case {name} {language} {category} {urgency} {post}"
  person.lease = Lease { reply, category, language, ends: @now + 10m, key, known: quiz?.answer }

  // Points that had come back by their next charge stay so, even if the clock is then set back.
  cost = @policy(category).cost
  if cost > 0 {
    person.handed.retain(((time, _)) => still_counts(time, @now))
  }

  person.handed.push((@now, cost))
  @people[name] = person
  reply
}

fn Model.set_profile(edit self, name: Str, is_senior: Bool, allowance: Int, languages: Str) {
  person = copy @people.get_or_insert(name, Person {})
  if person.lease is some(lease) {
    is_over = @policy(lease.category).cost > 0 and person.spent(@now) > allowance
    if is_over or is_senior != person.is_senior or not languages.contains(lease.language) {
      @release(name, "back")
    }
  }

  @people[name] = Person { ..@person(name), is_senior, allowance, languages }
}

// Returns the reply to an APPEAL, an ACK with this last word, or a FORGET.
fn Model.follow_up(edit self, verb: Str, key: Str, word: Str, has_room: Bool) -> Text {
  at = @items.find_where(item => item.key == key) else return "ERR missing"
  var item = copy @items[at]
  if verb == "APPEAL" and item.status == "appealed" { return "OK" }
  if not item.is_closed() { return "ERR open" }

  match verb {
    "APPEAL" => {
      if item.status.ends_with(" upheld") or item.status.ends_with(" overturned") {
        return "ERR final"
      }

      if not has_room { return "ERR full" }
      item.contested = "{item.status.split(' ').list()[1]}"
      item.status = "appealed"
      item.is_read = false
    }
    "ACK" => {
      if not item.status.ends_with(" {word}") { return "ERR conflict" }
      item.is_read = true
    }
    else => {}
  }

  _ = @items.remove(at)
  if verb != "FORGET" { @items.push(item) }
  "OK"
}

// The reports that a PURGE may delete, the longest closed first.
fn Model.purgeable(self, age: Int) -> List<Item> {
  settled = @items.filter(item => item.is_closed() and item.is_read)
  settled
    .filter(item => age == 0 or (@now - item.since).seconds() >= age)
    .sorted_by(item => item.since)
}

fn listed(lines: [Text]) -> Text { "OK {lines.size}" + lines.map(line => "\n{line}").join("") }

// ## The test

const names: List<Text> = ["ann", "bo", "cy", "di", "sam"]

// A step is picked in proportion to its weight.
table Step        | weight: Int {
  fetch           | 38
  answer          | 36
  follow_up       | 18
  submit          | 12
  set_category    | 6
  set_profile     | 4
  add_practice    | 4
  purge           | 2
  retire_practice | 1
}

type Trial { server: Driver, model: Model, rng: random.Rng }

fn Trial.pick(edit self, choices: [Str]) -> Text { choices[@rng.below(choices.size)] }

fn Trial.set_category(edit self, name: Str) {
  cost = @rng.below(3) * 5
  percent = [51, 66, 75, 100][@rng.below(4)]
  weight = [1, 150, 200, 300][@rng.below(4)]
  panel = @rng.below(6)
  @server.max_batches = if @rng.chance(0.6) { 1_000 } else { @rng.below(3) }
  reach = @server.max_batches * reports_per_batch
  @model.set_policy(name, Policy { cost, percent, weight, panel }, reach)
  @server.setup("root", ["CATEGORY {name} {cost} {percent} {weight} {panel}"])
}

fn Trial.set_profile(edit self, name: Str) {
  rank = @pick(["regular", "regular", "regular", "senior"])
  allowance = [0, 15, 40, 500][@rng.below(4)]
  languages = @pick(["en", "en,de", "de,en", "de", "-"])
  @model.set_profile(name, rank == "senior", allowance, languages)
  @server.setup("root", ["REVIEWER {name} {rank} {allowance} {languages}"])
}

// Most of these are about a closed report, and the rest about any, or one that isn't there.
fn Trial.follow_up(edit self) -> Text {
  closed_only = @rng.chance(0.8)
  keys = @model.items.filter(item => item.is_closed() or not closed_only).map(item => "{item.key}")
  key: Text = @rng.choice(keys) else "unknown"
  verb = @pick(["APPEAL", "APPEAL", "APPEAL", "ACK", "ACK", "ACK", "ACK", "FORGET"])
  word = @pick(["agreement", "senior", "upheld", "overturned"])
  @server.has_room = @rng.chance(0.9)
  reply = @server.send("forum", if verb == "ACK" { "ACK {key} {word}" } else { "{verb} {key}" })
  expect reply == @model.follow_up(verb, key, word, @server.has_room)
  @server.has_room = true
  reply
}

// Ties may go in any order, so this compares when the reports that went were decided.
fn Trial.purge(edit self) {
  age = [0, 60, 600, 4 * 3_600, 86_400][@rng.below(5)]
  @server.max_purged = [1, 2, 1_000][@rng.below(3)]
  due = @model.purgeable(age)
  expected = due.first_items(@server.max_purged).map(item => item.since)
  expect @server.send("root", "PURGE chat 0") == "OK 0"
  expect @server.send("root", "PURGE forum {age}") == "OK {expected.size}"

  var gone = List<Item>()
  for item in due {
    if @server.send("forum", "STATUS {item.key}") == "ERR missing" { gone.push(item) }
  }

  expect gone.map(item => item.since) == expected
  @model.items.retain(item => not gone.has(item))
}

fn Trial.submit(edit self, key: Str, language: Str, category: Str, urgency: Str) {
  var item = Item { key, language, category, urgency, since: @model.now }
  item.status = item.status_under(@model.policy(category))
  @model.items.push(item)
  @server.setup("forum", ["SUBMIT {key} {language} {category} {urgency} {key}"])
}

fn Trial.pick_step(edit self) -> Step {
  var roll = @rng.below(Step.all.sum(step => step.weight))
  for step in Step.all {
    if roll < step.weight { return step }
    roll -= step.weight
  }

  panic("the roll is less than the sum of the weights")
}

fn Trial.take_step(edit self, key: Str) {
  name = names[@rng.below(names.size)]
  language = @pick(["en", "en", "de"])
  category = @pick(["spam", "gore"])
  verdict = @pick(["keep", "remove", "remove"])
  before = copy @model
  @model.expire()

  match @pick_step() {
    :fetch => {
      @server.is_practice_turn = @rng.chance(0.3)
      reply = @server.send(name, "FETCH")
      expect reply == @model.fetch(name, @server.is_practice_turn, reply)
    }
    :follow_up => if @follow_up() != "OK" { @model = before }
    :submit => @submit(key, language, category, @pick(["high", "normal", "low"]))
    :set_category => @set_category(category)
    :set_profile => @set_profile(name)
    :add_practice => {
      @model.quizzes.push(Quiz { language, category, answer: verdict, post: key })
      @server.setup("root", ["PRACTICE {key} {language} {category} {verdict} {key}"])
    }
    :purge => {
      @model = before
      @purge()
    }
    :retire_practice if not @model.quizzes.is_empty() => {
      retired = @model.quizzes.remove(@rng.below(@model.quizzes.size))
      @server.setup("root", ["RETIRE {retired.post}"])
    }
    :answer | :retire_practice => {
      how: Text = if @rng.chance(0.15) { "pass" } else { verdict }
      reply = @server.send(name, if how == "pass" { "PASS {name}" } else { "VERDICT {name} {how}" })
      if @model.person(name).lease is none {
        expect reply == "ERR ticket"
        @model = before
      } else {
        expect reply == "OK"
        @model.release(name, how)
      }
    }
  }
}

fn Trial.compare(edit self) {
  for item in @model.items {
    expect @server.send("forum", "STATUS {item.key}") == "OK {item.status}"
    audit: Text = if item.is_closed() { listed(item.audit) } else { "ERR open" }
    expect @server.send("root", "AUDIT forum {item.key}") == audit
  }

  unread = @model.items.filter(item => item.is_closed() and not item.is_read)
  expect @server.send("forum", "RESULTS")
    == listed(unread.map(item => "{item.key} {item.status}").sorted())

  open = @model.items.count(item => item.status == "open")
  closed = @model.items.count(item => item.is_closed())
  expect @server.send("root", "STATS") == "OK {open} {@model.items.size - open - closed} {closed}"

  expect @server.send("root", "APPEALS") == listed(["gore", "spam"].map(name => {
    pending = @model.items.count(item => item.category == name and item.status == "appealed")
    upheld = @model.heard.count(heard => heard == "{name} upheld")
    "{name} {pending} {upheld} {@model.heard.count(heard => heard == "{name} overturned")}"
  }))

  for name, person in @model.people {
    expect @server.send(name, "EXPOSURE") == "OK {person.spent(@model.now)} {person.allowance}"
    expect @server.send("root", "RECORD {name}").starts_with("OK {person.weight()} ")
  }
}

test "the server agrees with a plain model" (seed: u32) {
  set_time_limit(120s)
  server = Driver { rng: random.stream(seed, 1) }
  var trial = Trial { model: Model { now: server.now }, server, rng: random.new(seed) }
  for category in ["spam", "gore"] { trial.set_category(category) }
  for name in names { trial.set_profile(name) }

  is_clock_wrong = trial.rng.chance(0.5)
  for step in 1..=400 {
    trial.take_step("k{step}")
    if trial.rng.chance(0.06) {
      jump = [1m, 10m, 15m, 4h, 20h][trial.rng.below(5)]
      trial.model.now += if is_clock_wrong and trial.rng.chance(0.3) { -jump } else { jump }
      trial.server.now = trial.model.now
    }

    if step % 50 == 0 { trial.compare() }
  }
}

// Here the lines are long, with dates in any order, and each senior has passed many of the reports.
test "whatever the clock does, seniors are offered the same overdue reports as in the model" (
  seed: u32,
) {
  set_time_limit(120s)
  server = Driver {}
  var trial = Trial { model: Model { now: server.now }, server, rng: random.new(seed) }
  for category in ["spam", "gore"] {
    trial.model.set_policy(category, Policy { cost: 0, percent: 51, weight: 500, panel: 20 }, 0)
    trial.server.setup("root", ["CATEGORY {category} 0 51 500 20"])
  }

  for name in ["ann", "bo", "sam"] {
    trial.model.set_profile(name, name != "ann", 0, "en")
    trial.server.setup("root", [
      "REVIEWER {name} {if name == "ann" { "regular" } else { "senior" }} 0 en",
    ])
  }

  for step in 1..=200 {
    match trial.rng.below(12) {
      0 => {
        trial.model.now += [-720h, -20m, -1ms, 1ms, 5m, 15m, 20m, 720h][trial.rng.below(8)]
        trial.server.now = trial.model.now
      }
      1..=4 => trial.submit("k{step}", "en", trial.pick(["spam", "spam", "spam", "gore"]), "high")
      else => {
        name = trial.pick(["ann", "bo", "sam"])
        reply = trial.server.send(name, "FETCH")
        expect reply == trial.model.fetch(name, false, reply)
        if reply == "OK none" { continue }
        how = trial.pick(["pass", "pass", "pass", "keep"])
        trial.server.setup(name, [
          if how == "pass" { "PASS {name}" } else { "VERDICT {name} keep" },
        ])
        trial.model.release(name, how)
      }
    }
  }
}
