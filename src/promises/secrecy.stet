// Proves that a reviewer's replies don't give away a verdict or mark a practice case. Each public
// function makes a reply in two worlds, and claims that they agree. Nothing calls them.
import ../agreement { Opinion, route }
import ../categories { Category }
import ../commands { Context }
import ../protocol { Request }
import ../purging
import ../queries
import ../rejection { Rejection }
import ../reports { Outcome, Report }
import ../reviewers { Hold, Reviewer }
import ../state { State }
import ../terms { Case, Name, ReportId }
import ./saving { is_stored }
import ./validity { is_valid }

// A refusal could give a secret away too.
type Reply = replied(Text) | refused(Rejection)

// What requests.stet does with a request.
fn reply(edit state: State, request: Request, context: Context) -> Reply fails nothing {
  match request {
    :query(query) => :replied(queries.run(state, context.caller, query, context.now) catch e {
      return :refused(e)
    })
    :command(command) =>
      :replied(commands.run(edit state, command, context) catch e { return :refused(e) })
    :purge(producer, age) =>
      :replied("OK {purging.purge_batch(edit state, producer, age, 1_000, context.now)}")
  }
}

// Whether this reviewer has the same profile and exposure in both worlds, and has been shown the
// same case. All else may differ: every report and verdict, their own record, whether their case is
// practice, and what its answer is.
spec fn look_alike(one: State, other: State, name: Name) -> Bool {
  here = one.reviewers.row(name) else return other.reviewers.row(name) is none
  there = other.reviewers.row(name) else return false
  here.profile == there.profile
    and here.exposure == there.exposure
    and show_alike(here.hold, there.hold)
}

spec fn show_alike(one: Hold?, other: Hold?) -> Bool {
  here = one else return other is none
  there = other else return false
  here.ticket == there.ticket and here.ends == there.ends and here.case == there.case
}

// Whether it's a FETCH from a reviewer who has nothing in hand, or has run out of time.
spec fn wants_new_case(state: State, request: Request, context: Context) -> Bool {
  reviewer = state.reviewers.row(context.caller) else return false
  request is :command(:fetch) and if reviewer.hold is some(hold) { hold.ends <= context.now }
}

// Any line that a reviewer sends gets the same reply in worlds that look alike, unless it asks for
// a new case. They still look alike afterwards, so the same goes for the line after it.
pub fn reply_tells_nothing(
  edit one: State,
  edit other: State,
  line: [u8],
  context: Context,
) -> ProofOnly<Bool> fails nothing {
  claim result

  // The parser isn't given the State.
  request = protocol.parse(:reviewer, line) catch _ { return proof_only(true) }
  spec applies =
    look_alike(one, other, context.caller) and not wants_new_case(one, request, context)
  here = reply(edit one, request, context)
  there = reply(edit other, request, context)
  proof_only(if applies { here == there and look_alike(one, other, context.caller) })
}

// With or without a turn for practice, a FETCH leaves a reviewer with the same exposure, ticket and
// deadline, and a case that differs only in its post. Its reply shows that case and nothing else,
// as `commands.run` claims.
pub fn practice_passes_for_real(
  edit one: State,
  edit other: State,
  context: Context,
) -> ProofOnly<Bool> fails nothing {
  claim result

  other = copy one
  var practice_turn = copy context, real_turn = copy context
  practice_turn.offer.is_practice_turn = true
  real_turn.offer.is_practice_turn = false
  here = reply(edit one, :command(:fetch), practice_turn)
  there = reply(edit other, :command(:fetch), real_turn)
  proof_only(
    differ_in_post(one.reviewers.row(context.caller), other.reviewers.row(context.caller))
      and if one.reviewers.row(context.caller)?.hold is none { here == there }
  )
}

spec fn differ_in_post(one: Reviewer?, other: Reviewer?) -> Bool {
  here = one else return other is none
  there = other else return false
  here.profile == there.profile
    and here.exposure == there.exposure
    and match (here.hold, there.hold) {
      (some(first), some(second)) => first.ticket == second.ticket
        and first.ends == second.ends
        and first.case == Case { ..second.case, post: first.case.post }
      (none, none) => true
      (some(_), none) | (none, some(_)) => false
    }
}

// A new report is shown in the same way whatever verdicts it has, and whether or not it's an
// appeal. This doesn't cover which report is chosen, since a proof can't compare two walks of an
// index. The lemmas below do part of that.
pub fn new_report_tells_nothing(
  edit one: State,
  edit other: State,
  id: ReportId,
  context: Context,
) -> ProofOnly<Bool> fails nothing {
  claim result

  spec applies = is_valid(one)
    and is_valid(other)
    and look_alike(one, other, context.caller)
    and identical(one.categories, other.categories)
    and any case: Case { is_stored(one, id, case) and is_stored(other, id, case) }

  here = reply(edit one, :command(:fetch), context)
  there = reply(edit other, :command(:fetch), context)
  proof_only(
    if applies and holds(one, context.caller, id) and holds(other, context.caller, id) {
      here == there
    }
  )
}

spec fn holds(state: State, name: Name, id: ReportId) -> Bool {
  state.reviewers.row(name)?.hold is some(hold) and hold.subject == :report(id)
}

// A report's verdicts are private to reports.stet, and `reviewing.fetch` claims not to use the
// methods that give them out or add them up. These are the other methods that read them, apart
// from `is_beyond_panel`, which is below.
pub proof fn queue_sees_no_verdict(one: Report, other: Report, name: Name) {
  require one.passers() == other.passers(), one.given().size == other.given().size
  require every i in 0..one.given().size { one.given()[i].reviewer == other.given()[i].reviewer }
  require decider_of(one.contested()) == decider_of(other.contested())
  claim one.has_asked(name) == other.has_asked(name), one.is_fresh() == other.is_fresh()
}

spec fn decider_of(outcome: Outcome?) -> Name? {
  if outcome is some(:decided(_, senior)) { senior } else { none }
}

// The queue does show whether a report is still open or has been escalated. But it would be so too
// if every verdict were the opposite, so that doesn't tell which way anyone voted.
pub proof fn route_hides_which_way(
  one: [Opinion],
  other: [Opinion],
  passes: Size,
  rules: Category,
) {
  require one.size == other.size
  require every i in 0..one.size {
    one[i].weight == other[i].weight and one[i].verdict != other[i].verdict
  }

  claim (route(one, passes, rules) is :escalate) == (route(other, passes, rules) is :escalate)
  claim (route(one, passes, rules) is :ask_another) == (route(other, passes, rules) is :ask_another)
}

// The same goes for whether a regular reviewer's FETCH skips a report.
pub proof fn skipping_hides_which_way(one: Report, other: Report, rules: Category) {
  require one.passers().size == other.passers().size, one.given().size == other.given().size
  require (one.contested() is none) == (other.contested() is none)
  require every i in 0..one.given().size {
    one.given()[i].weight == other.given()[i].weight
      and one.given()[i].verdict != other.given()[i].verdict
  }

  claim one.is_beyond_panel(rules) == other.is_beyond_panel(rules)
}
