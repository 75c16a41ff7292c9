// Hands cases to reviewers, and takes their answers.
import ./agreement { Opinion }
import ./dispatch
import ./rejection { Rejection }
import ./reviewers { Hold, Profile, Reviewer }
import ./state { State }
import ./terms { Name, Verdict }

const max_reviewers = 10_000

// What a fetch needs from outside the State.
pub data Offer { ticket: Text }

// A case in hand is taken back if the new profile doesn't suit it.
pub fn set_profile(edit state: State, name: Name, profile: Profile, now: Moment) {
  var reviewer = state.reviewers.get(name) else {
    if state.reviewers.size() >= max_reviewers { fail Rejection.full }
    return state.reviewers.insert(name, Reviewer(profile))
  }

  if reviewer.hold is some(hold) and not may_keep(state, reviewer, hold, profile, now) {
    var report = state.report(hold.report)
    report.put_back(name, state.next_spot(now))
    state.reports.put(hold.report, report)
    reviewer.end_hold()
  }

  reviewer.profile = profile
  state.reviewers.put(name, reviewer)
}

fn may_keep(state: State, reviewer: Reviewer, hold: Hold, profile: Profile, now: Moment) -> Bool {
  is_harmless = state.category(hold.case.category).cost == 0
  profile.rank == reviewer.profile.rank
    and profile.languages.has(hold.case.language)
    and (is_harmless or reviewer.exposure.spent(now) <= profile.allowance)
}

// A reviewer who already has a case gets it again, at no cost, so a lost reply does no harm.
pub fn fetch(edit state: State, name: Name, offer: Offer, now: Moment) -> Hold? {
  var reviewer = state.reviewer(name)
  if reviewer.hold is some(hold) { return hold }

  id = try dispatch.next_report(state, name, reviewer, now)
  var report = state.report(id)
  hold = Hold { ticket: offer.ticket, case: state.case_of(id, report), report: id }
  report.hand_to(name)
  state.reports.put(id, report)
  reviewer.take_case(hold, state.category(hold.case.category).cost, now)
  state.reviewers.put(name, reviewer)
  hold
}

pub fn answer(edit state: State, name: Name, ticket: Str, verdict: Verdict, now: Moment) {
  var reviewer = state.reviewer(name)
  hold = reviewer.hold else fail Rejection.ticket
  if hold.ticket != ticket { fail Rejection.ticket }

  var report = state.report(hold.report)
  match reviewer.profile.rank {
    :senior => report.decide(name, verdict)
    :regular => {
      opinion = Opinion { reviewer: name, verdict, weight: 100 }
      report.add_opinion(opinion, state.category(report.category), state.next_spot(now))
    }
  }

  state.reports.put(hold.report, report)
  reviewer.end_hold()
  state.reviewers.put(name, reviewer)
}
