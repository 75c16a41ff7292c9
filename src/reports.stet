// One report, from its submission to its closing, and through any appeal. Its verdicts are private
// to this module, which gives them out only while it's closed.
import server/store
import ./agreement { meets_threshold, Opinion, would_meet }
import ./categories { Category }
import ./promises/closing { ends_in }
import ./terms { max_weight, Name, Urgency, Verdict }

// A waiting report's place in the queue, and the time that it got it. Places only grow.
pub data Spot { place: Int, since: Moment }

pub type Outcome =
  | agreed(verdict: Verdict, under: Category)
  | decided(verdict: Verdict, senior: Name)

pub fn Outcome.verdict(self) -> Verdict {
  match self {
    :agreed(verdict, _) | :decided(verdict, _) => verdict
  }
}

// How a report closed, which is the last word of its status.
pub type How = agreement | senior | upheld | overturned

// All that a producer is told of a closed report.
pub data Decision { verdict: Verdict, how: How }

// Only one reviewer has a report at a time, so nobody sees one that turns out not to need them.
pub type Status = waiting(Spot) | held(reviewer: Name) | closed(Outcome)

pub type Report {
  pub readonly language: Name,
  pub readonly category: Name,
  pub readonly urgency: Urgency,
  pub readonly status: Status,
  pub readonly is_escalated: Bool = false,
  pub readonly is_acknowledged: Bool = false,  // whether its producer has read its latest decision
  // When it last closed. A report that closed before there was PURGE has none.
  pub readonly decided_at: Moment? = none,
  opinions: List<Opinion> = [],
  passed: List<Name> = [],    // those who were asked, and gave no verdict
  appealed: Outcome? = none,  // the first outcome, once its producer has appealed against it
}
  // Nobody counts twice: not with two opinions, nor with an opinion and then a senior's decision.
  // allow(slow-guard): a panel has at most 20 seats.
  claim every i in 0..@opinions.size {
    every j in 0..i { @opinions[i].reviewer != @opinions[j].reviewer }
  }
  claim if @status is :held(name) | :closed(:decided(_, name)) {
    every opinion in @opinions { opinion.reviewer != name }
  }
  // A report that no senior decided closed because it met the threshold.
  claim if @status is :closed(:agreed(verdict, category)) {
    meets_threshold(@opinions, verdict, category)
  }
  // An appeal is always for a senior, and is never held or decided by someone who passed the report
  // or made the first decision.
  claim if @appealed is not none { @is_escalated and @status is not :closed(:agreed(_, _)) }
  claim if @appealed is some(first) and @status is :held(name) | :closed(:decided(_, name)) {
    not @passed.has(name) and if first is :decided(_, senior) { senior != name }
  }
  // So a new decision always starts out among its producer's results.
  claim if @is_acknowledged { @status is :closed(_) }

pub Report is store.Row

// These show the private fields to other modules' claims. Code can't call them.
pub spec fn Report.given(self) -> [Opinion] { @opinions }
pub spec fn Report.passers(self) -> [Name] { @passed }
pub spec fn Report.contested(self) -> Outcome? { @appealed }

// Whether this reviewer has given an opinion, passed, or made the decision that was appealed.
pub spec fn Report.knows(self, reviewer: Name) -> Bool {
  any opinion in @opinions { opinion.reviewer == reviewer }
    or any name in @passed { name == reviewer }
    or (@appealed is some(:decided(_, senior)) and senior == reviewer)
}

pub spec fn Report.is_same_kind(self, earlier: Report) -> Bool {
  @language == earlier.language and @category == earlier.category and @urgency == earlier.urgency
}

// Whether this is a later form of `earlier`, with no APPEAL or ACK in between.
pub spec fn Report.continues(self, earlier: Report) -> Bool {
  @is_same_kind(earlier)
    and @appealed == earlier.appealed
    and @is_acknowledged == earlier.is_acknowledged
}

// Whether regular reviewers can do no more: it has been appealed, their panel has no seat left, or
// the seats that are left couldn't settle it.
pub spec fn Report.needs_senior(self, rules: Category) -> Bool {
  seats = rules.panel - @opinions.size - @passed.size
  @appealed is not none
    or seats <= 0
    or not (would_meet(@opinions, :keep, rules, seats * max_weight)
      or would_meet(@opinions, :remove, rules, seats * max_weight))
}

// `rules` are those of the category that's named.
pub fn Report.new(
  language: Name,
  category: Name,
  urgency: Urgency,
  rules: Category,
  spot: Spot,
) -> Report {
  claim result.status == :waiting(spot), result.opinions.is_empty(), result.passed.is_empty()
  claim result.language == language, result.category == category, result.urgency == urgency
  claim result.is_escalated == result.needs_senior(rules), result.appealed is none
  claim result.decided_at is none

  is_escalated = agreement.route([], 0, rules) is :escalate
  Report { language, category, urgency, status: :waiting(spot), is_escalated }
}

// How STATS counts a report. An undecided appeal is escalated.
pub type Progress = open | escalated | closed

pub fn Report.progress(self) -> Progress {
  if @status is :closed(_) { :closed } else if @is_escalated { :escalated } else { :open }
}

// This stays true once the appeal has been decided.
pub fn Report.is_appealed(self) -> Bool { @appealed is not none }

// It has none while it's open, or while its appeal is undecided.
pub fn Report.decision(self) -> Decision? {
  claim (result is not none) == (@status is :closed(_))
  claim if result is some(told) and @status is :closed(:agreed(verdict, _) | :decided(verdict, _)) {
    told.verdict == verdict and ends_in(self, told.how)
  }

  :closed(outcome) = @status else return none
  how: How = match (@appealed, outcome) {
    (some(first), _) => if first.verdict() == outcome.verdict() { :upheld } else { :overturned }
    (none, :agreed(_, _)) => :agreement
    (none, :decided(_, _)) => :senior
  }

  Decision { verdict: outcome.verdict(), how }
}

pub fn Report.spot(self) -> Spot {
  :waiting(spot) = @status else panic("only waiting reports are in the queue")
  spot
}

// Verdicts that meet a lowered threshold don't close a report. That takes another, and so a seat.
pub fn Report.is_beyond_panel(self, rules: Category) -> Bool {
  claim result == @needs_senior(rules)

  @is_appealed()
    or @opinions.size + @passed.size >= rules.panel
    or agreement.route(@opinions, @passed.size, rules) is :escalate
}

pub fn Report.is_fresh(self) -> Bool { @opinions.is_empty() and @passed.is_empty() }

// Once this is true of a reviewer, it stays true.
pub fn Report.has_asked(self, reviewer: Name) -> Bool {
  claim result == @knows(reviewer)

  @opinions.any(opinion => opinion.reviewer == reviewer)
    or @passed.has(reviewer)
    or (@appealed is some(:decided(_, senior)) and senior == reviewer)
}

pub fn Report.keeps_opinions_of(self, earlier: Report) -> Bool {
  earlier.opinions.size <= @opinions.size
    and @opinions[..earlier.opinions.size] == earlier.opinions
    and @appealed == earlier.appealed
}

// Whether this is what a first appeal makes of `earlier`.
pub fn Report.is_appeal_of(self, earlier: Report) -> Bool {
  :closed(outcome) = earlier.status else return false
  earlier.appealed is none
    and @status is :waiting(_)
    and self == Report {
      ..earlier,
      status: @status,
      is_escalated: true,
      is_acknowledged: false,
      appealed: outcome,
    }
}

pub fn Report.is_acknowledgement_of(self, earlier: Report) -> Bool {
  earlier.status is :closed(_) and self == Report { ..earlier, is_acknowledged: true }
}

// The verdicts so far, which nobody may see while the report is open.
pub fn Report.opinions_if_closed(self) -> List<Opinion>? {
  claim (result is not none) == (@status is :closed(_))

  if @status is :closed(_) { @opinions } else { none }
}

// The outcome that was appealed, which nobody may see until the appeal has been decided.
pub fn Report.appealed_if_closed(self) -> Outcome? {
  claim if result is not none { @status is :closed(_) }

  if @status is :closed(_) { @appealed } else { none }
}

// Sets a closed report's outcome aside, and has it wait at `spot` for a senior.
pub fn Report.appeal(edit self, spot: Spot) {
  require not @is_appealed()

  :closed(outcome) = @status else panic("only a closed report is appealed")
  @appealed = outcome
  @status = :waiting(spot)
  @is_escalated = true
  @is_acknowledged = false
}

pub fn Report.acknowledge(edit self) {
  require @status is :closed(_)

  @is_acknowledged = true
}

pub fn Report.hand_to(edit self, reviewer: Name) {
  require @status is :waiting(_), not @has_asked(reviewer)
  proved require @status is :waiting(_), not @knows(reviewer)
  claim identical(self, Report { ..old self, status: :held(reviewer) })

  @status = :held(reviewer)
}

// Moves a waiting report to `spot`, to wait for a senior exactly if these rules need one.
pub fn Report.requeue(edit self, rules: Category, spot: Spot) {
  require @status is :waiting(_)
  claim identical(self, Report { ..old self, status: :waiting(spot), is_escalated: @is_escalated })
  claim @is_escalated == @needs_senior(rules)

  @status = :waiting(spot)
  @is_escalated = @is_beyond_panel(rules)
}

// The methods below each end a hold. A report that stays open goes back in the queue at `spot`,
// and is judged afresh by `rules`.

pub fn Report.add_opinion(edit self, opinion: Opinion, rules: Category, spot: Spot) {
  require @status == :held(opinion.reviewer), not @is_escalated
  claim @opinions == old @opinions + [opinion], @passed == old @passed, @continues(old self)
  claim (@status is :closed(_))
    == (meets_threshold(@opinions, :keep, rules) or meets_threshold(@opinions, :remove, rules))
  claim @status == :waiting(spot) or (@status is :closed(:agreed(_, under)) and under == rules)
  claim if @status is :waiting(_) { @is_escalated == @needs_senior(rules) }
  claim @decided_at == if @status is :closed(_) { some(spot.since) } else { old @decided_at }

  @status = :waiting(spot)
  @opinions.push(opinion)
  match agreement.route(@opinions, @passed.size, rules) {
    :close(verdict) => {
      @status = :closed(:agreed(verdict, rules))
      @decided_at = spot.since
    }
    :escalate => @is_escalated = true
    :ask_another => {}
  }
}

pub fn Report.decide(edit self, senior: Name, verdict: Verdict, now: Moment) {
  require @status == :held(senior)
  claim identical(self, Report {
    ..old self,
    status: :closed(:decided(verdict, senior)),
    decided_at: now,
  })

  @status = :closed(:decided(verdict, senior))
  @decided_at = now
}

// The reviewer gives no verdict, uses up a seat on the panel, and is never asked again.
pub fn Report.pass(edit self, reviewer: Name, rules: Category, spot: Spot) {
  require @status == :held(reviewer)
  claim @passed == old @passed + [reviewer], @opinions == old @opinions, @continues(old self)
  claim @status == :waiting(spot), @knows(reviewer), @decided_at == old @decided_at
  claim @is_escalated == @needs_senior(rules)

  @status = :waiting(spot)
  @passed.push(reviewer)
  @is_escalated = @is_beyond_panel(rules)
}

// It's as if the reviewer had never been asked.
pub fn Report.put_back(edit self, reviewer: Name, rules: Category, spot: Spot) {
  require @status == :held(reviewer)
  claim identical(self, Report { ..old self, status: :waiting(spot), is_escalated: @is_escalated })
  claim @is_escalated == @needs_senior(rules)

  @status = :waiting(spot)
  @is_escalated = @is_beyond_panel(rules)
}
