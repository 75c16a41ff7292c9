// How long a case stays in hand, and what happens when its time runs out.
import ../commands { Context }
import ../protocol { Command }
import ../reports { Report }
import ../reviewers { Reviewer }
import ../state { State }
import ../terms { Name, ReportId }
import ./closing { stays_open }
import ./endings { has_ended }

// ## What `commands.run` promises

// No report is left with someone whose time has run out.
pub spec fn leaves_nobody_late(after: State, now: Moment) -> Bool {
  is_end_of_time(now) or every name: Name { not is_late(after, name, now) }
}

// A new case comes with the whole of the time to answer it.
pub spec fn gives_whole_time(before: State, after: State, context: Context) -> Bool {
  if after.reviewers.row(context.caller)?.hold is some(hold) {
    before.reviewers.row(context.caller)?.hold == some(hold)
      or hold.ends == context.now + context.offer.hold_time
  }
}

// Until that has run out, only its reviewer's answer or new profile takes it from them.
pub spec fn leaves_cases_in_hand(
  before: State,
  after: State,
  command: Command,
  context: Context,
) -> Bool {
  every name: Name {
    after.reviewers.row(name)?.hold == before.reviewers.row(name)?.hold
      or before.reviewers.row(name)?.hold is none
      or is_late(before, name, context.now)
      or (command is :answer(_, _) | :pass(_) and name == context.caller)
      or (command is :set_profile(key, _) and name == key)
  }
}

// Until then, a FETCH gives them the same case again.
pub spec fn repeats_case_in_hand(before: State, after: State, context: Context) -> Bool {
  if before.reviewers.row(context.caller)?.hold is some(hold) and context.now < hold.ends {
    after.reviewers.row(context.caller)?.hold == some(hold)
  }
}

// Any other case that a FETCH gives has the new ticket.
pub spec fn gives_no_stale_ticket(before: State, after: State, context: Context) -> Bool {
  if after.reviewers.row(context.caller)?.hold is some(hold) {
    hold.ticket == context.offer.ticket
      or is_in_time(before, context.caller, hold.ticket, context.now)
  }
}

// ## Terms

// Times are clamped at some 18,000 years from now, so the very last one has no next 24 hours.
pub spec fn is_end_of_time(now: Moment) -> Bool { now + 24h == now }

pub spec fn is_late(state: State, name: Name, now: Moment) -> Bool {
  state.reviewers.row(name)?.hold is some(hold) and hold.ends <= now
}

// A regular reviewer who runs out of time has passed, and a senior hasn't.
pub spec fn has_timed_out(before: State, after: State, name: Name) -> Bool {
  reviewer = before.reviewers.row(name) else return false
  has_ended(
    before,
    after,
    name,
    if reviewer.profile.rank is :regular { :passed } else { :put_back },
  )
}

// Whether all that happened is that some holds ran out.
pub spec fn only_expires(before: State, after: State, now: Moment) -> Bool {
  every id: ReportId {
    is_same_or_requeued(before.reports.row(id), after.reports.row(id))
  }
    and every name: Name {
      is_same_or_expired(before.reviewers.row(name), after.reviewers.row(name), now)
    }
}

spec fn is_same_or_requeued(old_row: Report?, new_row: Report?) -> Bool {
  earlier = old_row else return new_row is none
  later = new_row else return false
  later == earlier
    or (earlier.status is :held(_) and later.status is :waiting(_) and stays_open(earlier, later))
}

spec fn is_same_or_expired(old_row: Reviewer?, new_row: Reviewer?, now: Moment) -> Bool {
  earlier = old_row else return new_row is none
  later = new_row else return false
  later.profile == earlier.profile
    and later.record == earlier.record
    and later.exposure == earlier.exposure
    and (later.hold == earlier.hold
      or (later.hold is none and earlier.hold is some(hold) and hold.ends <= now))
}

// Whether this reviewer has a case in hand under this ticket, whose time hasn't run out.
pub spec fn is_in_time(state: State, name: Name, ticket: Str, now: Moment) -> Bool {
  state.reviewers.row(name)?.hold is some(hold) and hold.ticket == ticket and now < hold.ends
}
