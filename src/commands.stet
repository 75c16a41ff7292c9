// The requests that write, apart from PURGE. Each edits a draft of the State, which is discarded if
// it's rejected.
import ./categories { Category }
import ./producers
import ./promises/acknowledgements { is_result, may_acknowledge, was_acknowledged }
import ./promises/ages { dates_decisions }
import ./promises/appeals { counts_verdict, is_heard_fairly, may_appeal, was_appealed }
import ./promises/charges { is_charged, is_unexposed }
import ./promises/closing { is_closed, judges_nothing, judges_only, report_in_hand }
import ./promises/deadlines { is_end_of_time, is_in_time, is_late }
import ./promises/endings { has_ended }
import ./promises/routing { is_for_panel, sorts_arrivals }
import ./promises/saving { is_kept, is_stored }
import ./promises/validity { is_valid }
import ./protocol { Command }
import ./rejection { Rejection }
import ./reviewing { Offer }
import ./state { State }
import ./terms { Case, Name, ReportId }

const max_categories = 100
const max_reports = 100_000  // from one producer
const max_practice_cases = 100_000

// All that a command needs from outside the State.
pub data Context {
  caller: Name,
  now: Moment,
  offer: Offer,
  has_room: Bool,  // whether there's memory for a new report, appeal or practice case
}

// Returns the reply.
pub fn run(edit state: State, command: Command, context: Context) -> Text {
  claim if is_valid(old state) and succeeds { is_valid(state) }

  // Only a FETCH hands out a case, and only to its caller, who is charged for it and can afford it.
  claim if succeeds {
    every name: Name {
      is_unexposed((old state).reviewers.row(name), state.reviewers.row(name))
        or (command is :fetch
          and name == context.caller
          and is_charged(old state, state, name, context.now))
    }
  }

  // A regular reviewer is never handed a report that their panel can't settle by today's numbers.
  claim if succeeds
      and state.reviewers.row(context.caller) is some(reviewer)
      and reviewer.profile.rank is :regular
      and reviewer.hold is some(hold)
      and hold.subject is :report(id) {
    (old state).reviewers.row(context.caller)?.hold == some(hold) or is_for_panel(state, id)
  }

  claim if succeeds { sorts_arrivals(old state, state) }

  // Only a VERDICT adds a verdict, closes a report or changes a record, and only for its own case.
  // A closed report changes only by its own producer's APPEAL or ACK.
  claim if succeeds {
    if command is :answer(_, verdict) {
      has_ended(old state, state, context.caller, :verdict(verdict))
        and judges_only(old state, state, report_in_hand(old state, context.caller), context.caller)
    } else if command is :appeal(key) and is_closed(old state, (context.caller, key)) {
      was_appealed(old state, state, (context.caller, key))
        and judges_only(old state, state, (context.caller, key), none)
    } else if command is :acknowledge(key, _) {
      was_acknowledged(old state, state, (context.caller, key))
        and judges_only(old state, state, (context.caller, key), none)
    } else {
      judges_nothing(old state, state)
    }
  }

  claim if succeeds and command is :pass(_) { has_ended(old state, state, context.caller, :passed) }

  claim if succeeds and command is :submit(key, case) {
    is_stored(state, (context.caller, key), case)
  }

  // A report comes only with its producer's SUBMIT, and the only command that it goes with is their
  // FORGET.
  claim if succeeds {
    every id: ReportId {
      if command is :forget(key) and id == (context.caller, key) {
        state.reports.row(id) is none and state.posts.row(id) is none
      } else {
        is_kept(old state, state, id)
          or (command is :submit(key, _)
            and id == (context.caller, key)
            and (old state).reports.row(id) is none)
      }
    }
  }

  // A threshold, a cost, a rank or an allowance changes only when it's set, and is saved as given.
  claim if succeeds {
    every name: Name {
      state.categories.row(name)
        == if command is :set_category(key, category) and key == name {
          some(category)
        } else {
          (old state).categories.row(name)
        }
    }
  }

  claim if succeeds {
    every name: Name {
      state.reviewers.row(name)?.profile
        == if command is :set_profile(key, profile) and key == name {
          some(profile)
        } else {
          (old state).reviewers.row(name)?.profile
        }
    }
  }

  // No report is left with someone whose time has run out.
  claim if succeeds and not is_end_of_time(context.now) {
    every name: Name { not is_late(state, name, context.now) }
  }

  // A new case comes with the whole of the time to answer it.
  claim if succeeds and state.reviewers.row(context.caller)?.hold is some(hold) {
    (old state).reviewers.row(context.caller)?.hold == some(hold)
      or hold.ends == context.now + context.offer.hold_time
  }

  // Until that has run out, only its reviewer's answer or new profile takes it from them.
  claim if succeeds {
    every name: Name {
      state.reviewers.row(name)?.hold == (old state).reviewers.row(name)?.hold
        or (old state).reviewers.row(name)?.hold is none
        or is_late(old state, name, context.now)
        or (command is :answer(_, _) | :pass(_) and name == context.caller)
        or (command is :set_profile(key, _) and name == key)
    }
  }

  // A new practice case will be marked by the answer that's saved with its post.
  claim if succeeds
      and state.reviewers.row(context.caller)?.hold is some(hold)
      and hold.subject is :practice(known) {
    (old state).reviewers.row(context.caller)?.hold == some(hold)
      or (old state).practice.has_case(hold.case, known)
  }

  // An answer is accepted exactly when it has the ticket of a case in hand, and comes in time.
  claim if command is :answer(ticket, _) | :pass(ticket) {
    succeeds == is_in_time(old state, context.caller, ticket, context.now)
  }

  // These say exactly what a reviewer is told, which secrecy.stet relies on.
  claim if command is :answer(_, _) | :pass(_) {
    if (old state).reviewers.row(context.caller) is none {
      fails Rejection.no_profile
    } else {
      fails Rejection.ticket or (succeeds and result == "OK")
    }
  }

  claim if command is :fetch {
    if (old state).reviewers.row(context.caller) is none {
      fails Rejection.no_profile
    } else {
      succeeds
        and if state.reviewers.row(context.caller)?.hold is some(hold) {
          result == describe(hold.ticket, hold.case)
        } else {
          result == "OK none"
        }
    }
  }

  claim if command is :fetch
      and (old state).reviewers.row(context.caller)?.hold is some(hold)
      and context.now < hold.ends {
    state.reviewers.row(context.caller)?.hold == some(hold)
  }

  claim if command is :fetch and state.reviewers.row(context.caller)?.hold is some(hold) {
    hold.ticket == context.offer.ticket
      or is_in_time(old state, context.caller, hold.ticket, context.now)
  }

  claim if command is :appeal(key) {
    succeeds == may_appeal(old state, (context.caller, key), context.has_room)
  }

  claim if command is :acknowledge(key, how) {
    succeeds == may_acknowledge(old state, (context.caller, key), how)
  }

  // Nobody hears an appeal against their own verdict, and the first decision is kept meanwhile.
  claim if succeeds {
    every id: ReportId { is_heard_fairly(old state, state, id, context.caller) }
  }

  // No decision is missed. It starts out as a result, and only its producer can end that.
  claim if succeeds {
    every id: ReportId {
      if is_closed(state, id) and not is_closed(old state, id) { is_result(state, id) }
        and if is_result(old state, id) and state.reports.row(id) != (old state).reports.row(id) {
          command is :acknowledge(key, _) | :appeal(key) | :forget(key)
            and id == (context.caller, key)
        }
    }
  }

  // A report's age starts when it closes or its appeal is decided, and at no other time.
  claim if succeeds { dates_decisions(old state, state, context.now) }
  claim state.first_opened == (old state).first_opened

  // The totals of appeals change only as one is decided.
  claim if succeeds {
    if command is :answer(_, _) {
      counts_verdict(old state, state, context.caller)
    } else {
      identical(state.appeal_totals, (old state).appeal_totals)
    }
  }

  Context { caller, now, offer, has_room } = context
  reviewing.end_late_holds(edit state, now)
  match command {
    :set_category(name, category) => set_category(edit state, name, category)
    :set_profile(name, profile) => reviewing.set_profile(edit state, name, profile, now)
    :add_practice(key, practice) => {
      if not state.categories.has(practice.category) { fail Rejection.no_category }
      state.practice.add(key, practice, max_practice_cases, has_room)
    }
    :retire_practice(key) => state.practice.retire(key)
    :submit(key, case) =>
      producers.submit(edit state, (caller, key), case, now, max_reports, has_room)
    :acknowledge(key, how) => producers.acknowledge(edit state, (caller, key), how)
    :appeal(key) => producers.appeal(edit state, (caller, key), now, has_room)
    :forget(key) => producers.forget(edit state, (caller, key))
    :fetch => {
      hold = reviewing.fetch(edit state, caller, offer, now) else return "OK none"
      return describe(hold.ticket, hold.case)
    }
    :answer(ticket, verdict) => reviewing.answer(edit state, caller, ticket, verdict, now)
    :pass(ticket) => reviewing.pass(edit state, caller, ticket, now)
  }

  "OK"
}

// This is given nothing about earlier verdicts, or about whether the case is practice.
fn describe(ticket: Str, case: Case) -> Text {
  "OK case {ticket} {case.language} {case.category} {case.urgency.name} {case.post}"
}

fn set_category(edit state: State, name: Name, category: Category) {
  claim if is_valid(old state) and succeeds { is_valid(state) }

  if not state.categories.has(name) and state.categories.size() >= max_categories {
    fail Rejection.full
  }

  state.categories.put(name, category)
}
