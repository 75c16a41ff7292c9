// The requests that write, apart from PURGE. Each edits a draft of the State, which is discarded if
// it's rejected.
import ./categories { Category }
import ./producers
import ./promises/acknowledgements
import ./promises/ages
import ./promises/appeals
import ./promises/charges
import ./promises/closing
import ./promises/deadlines
import ./promises/endings
import ./promises/routing
import ./promises/saving
import ./promises/validity { is_valid }
import ./protocol { Command }
import ./rejection { Rejection }
import ./reviewing { Offer }
import ./state { State }
import ./terms { Case, Name }

const max_categories = 100
const max_reports = 100_000  // from one producer
const max_practice_cases = 100_000

// All that a command needs from outside the State.
pub data Context {
  caller: Name,
  now: Moment,
  offer: Offer,
  has_room: Bool,  // whether there's memory for a new report, appeal or practice case
}

// Returns the reply. The claims name the files in promises/ that spell them out. Only claims use
// those files' spec functions, which share no code with the commands or with `State.rules`.
pub fn run(edit state: State, command: Command, context: Context) -> Text {
  claim if is_valid(old state) and succeeds { is_valid(state) }

  // Exposure and routing
  claim if succeeds {
    charges.only_fetch_exposes(old state, state, command, context)
      and routing.spares_regular_reviewer(old state, state, context.caller)
      and routing.sorts_arrivals(old state, state)
  }

  // Cases in hand
  claim if succeeds {
    deadlines.leaves_nobody_late(state, context.now)
      and deadlines.gives_whole_time(old state, state, context)
      and deadlines.leaves_cases_in_hand(old state, state, command, context)
  }

  claim if command is :fetch { deadlines.repeats_case_in_hand(old state, state, context) }
  claim if command is :fetch { deadlines.gives_no_stale_ticket(old state, state, context) }

  // Answers and closing
  claim if command is :answer(ticket, _) | :pass(ticket) {
    succeeds == deadlines.is_in_time(old state, context.caller, ticket, context.now)
  }

  claim state.first_opened == (old state).first_opened
  claim if succeeds {
    endings.records_answer(old state, state, command, context.caller)
      and closing.judges_only_own_case(old state, state, command, context.caller)
      and ages.dates_decisions(old state, state, context.now)
  }

  // Appeals
  claim if command is :appeal(key) {
    succeeds == appeals.may_appeal(old state, (context.caller, key), context.has_room)
  }

  claim if succeeds {
    appeals.records_appeal(old state, state, command, context.caller)
      and appeals.hears_fairly(old state, state, context.caller)
      and appeals.keeps_totals(old state, state, command, context.caller)
  }

  // Results
  claim if command is :acknowledge(key, how) {
    succeeds == acknowledgements.may_acknowledge(old state, (context.caller, key), how)
  }

  claim if succeeds {
    acknowledgements.records_ack(old state, state, command, context.caller)
      and acknowledgements.misses_none(old state, state, command, context.caller)
  }

  // Saving
  claim if succeeds {
    saving.stores_submission(state, command, context.caller)
      and saving.keeps_other_reports(old state, state, command, context.caller)
      and saving.sets_category_as_given(old state, state, command)
      and saving.sets_profile_as_given(old state, state, command)
      and saving.gives_saved_practice(old state, state, context.caller)
  }

  // These say exactly what a reviewer is told, which promises/secrecy.stet relies on.
  claim if command is :answer(_, _) | :pass(_) {
    if (old state).reviewers.row(context.caller) is none {
      fails Rejection.no_profile
    } else {
      fails Rejection.ticket or (succeeds and result == "OK")
    }
  }

  claim if command is :fetch {
    if (old state).reviewers.row(context.caller) is none {
      fails Rejection.no_profile
    } else {
      succeeds
        and if state.reviewers.row(context.caller)?.hold is some(hold) {
          result == describe(hold.ticket, hold.case)
        } else {
          result == "OK none"
        }
    }
  }

  Context { caller, now, offer, has_room } = context
  reviewing.end_late_holds(edit state, now)
  match command {
    :set_category(name, category) => set_category(edit state, name, category)
    :set_profile(name, profile) => reviewing.set_profile(edit state, name, profile, now)
    :add_practice(key, practice) => {
      if not state.categories.has(practice.category) { fail Rejection.no_category }
      state.practice.add(key, practice, max_practice_cases, has_room)
    }
    :retire_practice(key) => state.practice.retire(key)
    :submit(key, case) =>
      producers.submit(edit state, (caller, key), case, now, max_reports, has_room)
    :acknowledge(key, how) => producers.acknowledge(edit state, (caller, key), how)
    :appeal(key) => producers.appeal(edit state, (caller, key), now, has_room)
    :forget(key) => producers.forget(edit state, (caller, key))
    :fetch => {
      hold = reviewing.fetch(edit state, caller, offer, now) else return "OK none"
      return describe(hold.ticket, hold.case)
    }
    :answer(ticket, verdict) => reviewing.answer(edit state, caller, ticket, verdict, now)
    :pass(ticket) => reviewing.pass(edit state, caller, ticket, now)
  }

  "OK"
}

// This is given nothing about earlier verdicts, or about whether the case is practice.
fn describe(ticket: Str, case: Case) -> Text {
  "OK case {ticket} {case.language} {case.category} {case.urgency.name} {case.post}"
}

fn set_category(edit state: State, name: Name, category: Category) {
  claim if is_valid(old state) and succeeds { is_valid(state) }

  if not state.categories.has(name) and state.categories.size() >= max_categories {
    fail Rejection.full
  }

  state.categories.put(name, category)
}
