// Proves that a reviewer's replies don't give away a verdict or mark a practice case. Each public
// function makes a reply in two worlds, and claims that they agree. Nothing calls them.
import ./commands { Context }
import ./protocol { Request }
import ./queries
import ./rejection { Rejection }
import ./reviewers { Hold, Reviewer }
import ./state { State }
import ./terms { Case, Name }

// A refusal could give a secret away too.
type Reply = replied(Text) | refused(Rejection)

// What talk.stet does with a request.
fn reply(edit state: State, request: Request, context: Context) -> Reply fails nothing {
  match request {
    :query(query) => :replied(queries.run(state, context.caller, query, context.now) catch e {
      return :refused(e)
    })
    :command(command) =>
      :replied(commands.run(edit state, command, context) catch e { return :refused(e) })
  }
}

// Whether this reviewer has the same profile and exposure in both worlds, and has been shown the
// same case. All else may differ: every report and verdict, their own record, whether their case is
// practice, and what its answer is.
spec fn look_alike(one: State, other: State, name: Name) -> Bool {
  here = one.reviewers.row(name) else return other.reviewers.row(name) is none
  there = other.reviewers.row(name) else return false
  here.profile == there.profile
    and here.exposure == there.exposure
    and show_alike(here.hold, there.hold)
}

spec fn show_alike(one: Hold?, other: Hold?) -> Bool {
  here = one else return other is none
  there = other else return false
  here.ticket == there.ticket and here.ends == there.ends and here.case == there.case
}

// Whether it's a FETCH from a reviewer who has nothing in hand, or has run out of time.
spec fn wants_new_case(state: State, request: Request, context: Context) -> Bool {
  reviewer = state.reviewers.row(context.caller) else return false
  request is :command(:fetch) and if reviewer.hold is some(hold) { hold.ends <= context.now }
}

// Any line that a reviewer sends gets the same reply in worlds that look alike, unless it asks for
// a new case. They still look alike afterwards, so the same goes for the line after it.
pub fn reply_tells_nothing(
  edit one: State,
  edit other: State,
  line: [u8],
  context: Context,
) -> ProofOnly<Bool> fails nothing {
  claim result

  // The parser isn't given the State.
  request = protocol.parse(:reviewer, line) catch _ { return proof_only(true) }
  spec applies =
    look_alike(one, other, context.caller) and not wants_new_case(one, request, context)
  here = reply(edit one, request, context)
  there = reply(edit other, request, context)
  proof_only(if applies { here == there and look_alike(one, other, context.caller) })
}

// With or without a turn for practice, a FETCH leaves a reviewer with the same exposure, ticket and
// deadline, and a case that differs only in its post. Its reply shows that case and nothing else,
// as `commands.run` claims.
pub fn practice_passes_for_real(
  edit one: State,
  edit other: State,
  context: Context,
) -> ProofOnly<Bool> fails nothing {
  claim result

  other = copy one
  var practice_turn = copy context, real_turn = copy context
  practice_turn.offer.is_practice_turn = true
  real_turn.offer.is_practice_turn = false
  here = reply(edit one, :command(:fetch), practice_turn)
  there = reply(edit other, :command(:fetch), real_turn)
  proof_only(
    differ_in_post(one.reviewers.row(context.caller), other.reviewers.row(context.caller))
      and if one.reviewers.row(context.caller)?.hold is none { here == there }
  )
}

spec fn differ_in_post(one: Reviewer?, other: Reviewer?) -> Bool {
  here = one else return other is none
  there = other else return false
  here.profile == there.profile
    and here.exposure == there.exposure
    and match (here.hold, there.hold) {
      (some(first), some(second)) => first.ticket == second.ticket
        and first.ends == second.ends
        and first.case == Case { ..second.case, post: first.case.post }
      (none, none) => true
      (some(_), none) | (none, some(_)) => false
    }
}
