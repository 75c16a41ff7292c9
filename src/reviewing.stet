// Hands cases to reviewers, and takes their answers.
import ./agreement { Opinion }
import ./dispatch
import ./promises/ages { dates_decisions }
import ./promises/appeals { counts_verdict }
import ./promises/charges { exposes_nobody, is_charged }
import ./promises/closing { judges_nothing }
import ./promises/deadlines { has_timed_out, is_late, only_expires }
import ./promises/endings { has_ended, is_returned, touches_only }
import ./promises/routing { sorts_arrivals }
import ./promises/saving { keeps_reports }
import ./promises/validity { is_valid }
import ./rejection { Rejection }
import ./reports { Report }
import ./reviewers { Ending, Hold, Profile, Reviewer, Subject }
import ./state { State }
import ./terms { Name, ReportId, Verdict }

const max_reviewers = 10_000
const late_holds_per_batch = 32  // Few enough to end when memory is short.

pub type HoldTime = Duration where it > 0s

// What a fetch needs from outside the State.
pub data Offer {
  ticket: Text,
  hold_time: HoldTime,
  is_practice_turn: Bool,
  luck: Size,  // a random number, which picks the practice case
}

// A case in hand is taken back if the new profile doesn't suit it.
pub fn set_profile(edit state: State, name: Name, profile: Profile, now: Moment) {
  claim if is_valid(old state) and succeeds { is_valid(state) }
  claim if succeeds {
    judges_nothing(old state, state) and exposes_nobody(old state, state)
  }

  claim if succeeds {
    sorts_arrivals(old state, state) and keeps_reports(old state, state)
  }

  claim if succeeds { state.reviewers.row(name)?.profile == some(profile) }
  claim if succeeds { state.reviewers.differs_only_at((old state).reviewers, name) }
  claim identical(state.appeal_totals, (old state).appeal_totals)

  reviewer = state.reviewers.get(name) else {
    if state.reviewers.size() >= max_reviewers { fail Rejection.full }
    return state.reviewers.insert(name, Reviewer(profile))
  }

  if reviewer.hold is some(hold) and not may_keep(state, reviewer, hold, profile, now) {
    end_hold(edit state, name, :put_back, now)
  }

  _ = state.reviewers.update(name, row => { row.profile = profile })
}

fn may_keep(state: State, reviewer: Reviewer, hold: Hold, profile: Profile, now: Moment) -> Bool {
  is_harmless = state.category(hold.case.category).cost == 0
  profile.rank == reviewer.profile.rank
    and profile.languages.has(hold.case.language)
    and (is_harmless or reviewer.exposure.spent(now) <= profile.allowance)
}

// A reviewer who already has a case gets it again, at no cost, so a lost reply does no harm.
pub fn fetch(edit state: State, name: Name, offer: Offer, now: Moment) -> Hold? {
  // So the choice can't depend on which way any verdict went. See promises/secrecy.stet.
  claim never uses Report.opinions_if_closed
  claim never uses Report.keeps_opinions_of
  claim never uses Report.decision
  claim never uses Report.appealed_if_closed
  claim never uses Report.is_appeal_of
  claim never uses Report.is_acknowledgement_of
  claim never uses agreement.route except [Report.is_beyond_panel]

  claim if is_valid(old state) and succeeds { is_valid(state) }
  claim if succeeds {
    judges_nothing(old state, state) and sorts_arrivals(old state, state)
  }

  claim if succeeds { state.reviewers.differs_only_at((old state).reviewers, name) }
  claim if succeeds { state.reviewers.row(name)?.hold == result }
  claim if succeeds {
    exposes_nobody(old state, state) or is_charged(old state, state, name, now)
  }

  claim if succeeds { keeps_reports(old state, state) }
  claim state.reviewers.row(name)?.profile == (old state).reviewers.row(name)?.profile
  claim if succeeds and (old state).reviewers.row(name)?.hold is some(hold) { result == some(hold) }
  claim if succeeds and (old state).reviewers.row(name)?.hold is none and result is some(hold) {
    hold.ticket == offer.ticket
      and hold.ends == now + offer.hold_time
      and if hold.subject is :practice(known) { (old state).practice.has_case(hold.case, known) }
  }

  reviewer = state.reviewer(name)
  if reviewer.hold is some(hold) { return hold }

  id = try dispatch.next_report(edit state, name, reviewer, now)
  hand_out(edit state, name, reviewer, id, offer, now)
}

// Gives the reviewer this report, or a practice case in its place, and charges them for it.
fn hand_out(
  edit state: State,
  name: Name,
  take reviewer: Reviewer,
  id: ReportId,
  offer: Offer,
  now: Moment,
) -> Hold {
  proved require state.reviewers.row(name) == some(reviewer), reviewer.hold is none
  proved require dispatch.may_get(state, name, reviewer, id, now)
  claim if is_valid(old state) { is_valid(state) }
  claim judges_nothing(old state, state), is_charged(old state, state, name, now)
  claim state.reviewers.differs_only_at((old state).reviewers, name)
  claim state.reviewers.row(name)?.hold == some(result)
  claim if result.subject is :practice(known) { (old state).practice.has_case(result.case, known) }

  report = state.report(id)
  var case = state.case_of(id, report), subject: Subject = :report(id)

  // A senior's verdict isn't weighed, so practice would expose them for nothing.
  wants_practice = offer.is_practice_turn and reviewer.profile.rank is :regular
  if wants_practice
      and state.practice.draw(name, case, offer.luck) is some((stand_in, known_answer)) {
    case = stand_in
    subject = :practice(known_answer)
  } else {
    // allow(slow-guard): it looks through one panel.
    state.leave_line(id, report, waiting => waiting.hand_to(name))
  }

  hold = Hold { ticket: offer.ticket, ends: now + offer.hold_time, case, subject }

  // allow(slow-guard): it adds up one day's charges, which are about a hundred at most.
  reviewer.take_case(hold, state.category(hold.case.category).cost, now)
  state.reviewers.put(name, reviewer)
  hold
}

// Whether this reviewer has a case in hand under this ticket.
pub spec fn has_ticket(state: State, name: Name, ticket: Str) -> Bool {
  state.reviewers.row(name)?.hold is some(hold) and hold.ticket == ticket
}

pub fn answer(edit state: State, name: Name, ticket: Str, verdict: Verdict, now: Moment) {
  claim if is_valid(old state) and succeeds { is_valid(state) }
  claim succeeds == has_ticket(old state, name, ticket)
  claim if succeeds {
    has_ended(old state, state, name, :verdict(verdict)) and touches_only(old state, state, name)
  }

  claim if succeeds { counts_verdict(old state, state, name) }
  claim if succeeds { dates_decisions(old state, state, now) }

  check_ticket(state, name, ticket)
  end_hold(edit state, name, :verdict(verdict), now)
}

pub fn pass(edit state: State, name: Name, ticket: Str, now: Moment) {
  claim if is_valid(old state) and succeeds { is_valid(state) }
  claim succeeds == has_ticket(old state, name, ticket)
  claim if succeeds {
    has_ended(old state, state, name, :passed) and touches_only(old state, state, name)
  }

  claim identical(state.appeal_totals, (old state).appeal_totals)

  check_ticket(state, name, ticket)
  end_hold(edit state, name, :passed, now)
}

pub fn end_late_holds(edit state: State, now: Moment) {
  claim if is_valid(old state) and succeeds { is_valid(state) }
  claim succeeds and only_expires(old state, state, now)
  claim sorts_arrivals(old state, state)
  claim identical(state.appeal_totals, (old state).appeal_totals)
  claim state.last_place >= (old state).last_place
  claim every name: Name { not is_late(state, name, now) }
  claim every name: Name {
    if is_late(old state, name, now) { has_timed_out(old state, state, name) }
  }

  names = state.reviewers.all_by(it => it.hold_ends).through(now).keys()
  for done, name in names {
    invariant every late: Name {
      if is_late(old state, late, now) {
        if names[..done].has(late) {
          has_timed_out(old state, state, late)
        } else {
          names[done..].has(late)
        }
      }
    }

    invariant if is_valid(old state) { is_valid(state) }
    invariant only_expires(old state, state, now)
    invariant sorts_arrivals(old state, state)
    invariant state.last_place >= (old state).last_place
    invariant identical(state.appeal_totals, (old state).appeal_totals)

    time_out(edit state, name, now)
  }
}

// Whether more holds are late than one change should end, as they are after an outage.
pub fn has_many_late_holds(state: State, now: Moment) -> Bool {
  state.reviewers.all_by(it => it.hold_ends).through(now).count() > late_holds_per_batch
}

// Ends the earliest of them.
pub fn end_batch_of_late_holds(edit state: State, now: Moment) {
  claim if is_valid(old state) and succeeds { is_valid(state) }
  claim succeeds and only_expires(old state, state, now)
  claim sorts_arrivals(old state, state)
  claim every name: Name {
    state.reviewers.row(name) == (old state).reviewers.row(name)
      or has_timed_out(old state, state, name)
  }

  claim identical(state.posts, (old state).posts)
  claim identical(state.categories, (old state).categories)
  claim identical(state.appeal_totals, (old state).appeal_totals)

  late = state.reviewers.all_by(it => it.hold_ends).through(now)
  for name in late.limit(late_holds_per_batch).keys() { time_out(edit state, name, now) }
}

// Running out of time counts as a pass, so that a stuck client can't keep taking the same report. A
// senior may get it again, since there may be nobody else to decide it.
fn time_out(edit state: State, name: Name, now: Moment) {
  ending: Ending = if state.reviewer(name).profile.rank is :senior { :put_back } else { :passed }

  end_hold(edit state, name, ending, now)
}

fn check_ticket(state: State, name: Name, ticket: Str) {
  hold = state.reviewer(name).hold else fail Rejection.ticket
  if hold.ticket != ticket { fail Rejection.ticket }
}

fn end_hold(edit state: State, name: Name, ending: Ending, now: Moment) {
  claim if is_valid(old state) and succeeds { is_valid(state) }
  claim succeeds == ((old state).reviewers.row(name) is not none)
  claim if succeeds {
    has_ended(old state, state, name, ending) and touches_only(old state, state, name)
  }

  claim if ending is not :verdict(_) { identical(state.appeal_totals, (old state).appeal_totals) }
  claim if succeeds and ending is :verdict(_) { counts_verdict(old state, state, name) }
  claim if succeeds { sorts_arrivals(old state, state) }
  claim if succeeds { dates_decisions(old state, state, now) }

  var reviewer = state.reviewer(name)
  hold = reviewer.hold else panic("the caller found a hold")

  match hold.subject {
    :practice(known) => if ending is :verdict(verdict) { reviewer.record.add(verdict == known) }
    :report(id) => return_report(edit state, id, name, reviewer, ending, now)
  }

  reviewer.end_hold()
  state.reviewers.put(name, reviewer)
}

fn return_report(
  edit state: State,
  id: ReportId,
  name: Name,
  reviewer: Reviewer,
  ending: Ending,
  now: Moment,
) {
  // So the `require` lines of Report's methods never stop a request.
  proved require if is_valid(state) {
    state.reports.row(id) is some(held)
      and held.status == :held(name)
      and (reviewer.profile.rank is :senior or not held.is_escalated)
  }

  claim state.reports.differs_only_at((old state).reports, id)
  claim dates_decisions(old state, state, now)
  claim (old state).reports.row(id) is some(held)
    and state.reports.row(id) is some(returned)
    and state.categories.row(held.category) is some(rules)
    and is_returned(held, returned, name, reviewer, ending, rules)

  var report = state.report(id)
  category = state.category(report.category)
  spot = state.next_spot(now)
  match ending {
    :verdict(verdict) => match reviewer.profile.rank {
      :senior => {
        report.decide(name, verdict, now)
        if report.is_appealed() { count_appeal(edit state, report) }
      }
      :regular => {
        opinion = Opinion { reviewer: name, verdict, weight: reviewer.record.weight() }
        report.add_opinion(opinion, category, spot)
      }
    }
    :passed => report.pass(name, category, spot)
    :put_back => report.put_back(name, category, spot)
  }

  state.reports.put(id, report)
}

// Adds an appeal that has just been decided to its category's totals.
fn count_appeal(edit state: State, report: Report) {
  var totals = state.totals_in(report.category)
  if report.decision()?.how == some(:upheld) { totals.upheld += 1 } else { totals.overturned += 1 }
  state.appeal_totals.put(report.category, totals)
}
