// The ways that a hold can end, and what each must do to the reviewer and the report.
import ../agreement { meets_threshold }
import ../categories { Category }
import ../protocol { Command }
import ../reports { Report }
import ../reviewers { Ending, Reviewer }
import ../state { State }
import ../terms { Name, Verdict }

// ## What `commands.run` promises

// A VERDICT or a PASS ends its caller's hold as they said.
pub spec fn records_answer(before: State, after: State, command: Command, caller: Name) -> Bool {
  match command {
    :answer(_, verdict) => has_ended(before, after, caller, :verdict(verdict))
    :pass(_) => has_ended(before, after, caller, :passed)
    else => true
  }
}

// ## Terms

// Whether this reviewer had a case in hand, and it ended in this way.
pub spec fn has_ended(before: State, after: State, name: Name, ending: Ending) -> Bool {
  earlier = before.reviewers.row(name) else return false
  later = after.reviewers.row(name) else return false
  hold = earlier.hold else return false
  later.hold is none
    and later.profile == earlier.profile
    and later.exposure == earlier.exposure
    and match hold.subject {
      :practice(known) => match ending {
        :verdict(verdict) => later.record.follows(earlier.record, verdict == known)
        :passed | :put_back => later.record == earlier.record
      }
      :report(id) => later.record == earlier.record
        and before.reports.row(id) is some(held)
        and after.reports.row(id) is some(returned)
        and before.categories.row(held.category) is some(rules)
        and is_returned(held, returned, name, earlier, ending, rules)
    }
}

// Whether `later` is what this ending makes of a report that the reviewer held.
pub spec fn is_returned(
  earlier: Report,
  later: Report,
  name: Name,
  reviewer: Reviewer,
  ending: Ending,
  rules: Category,
) -> Bool {
  keeps_date = later.status is :closed(_) or later.decided_at == earlier.decided_at
  earlier.status == :held(name) and later.continues(earlier) and keeps_date and match ending {
    :verdict(verdict) => later.passers() == earlier.passers() and match reviewer.profile.rank {
      :senior =>
        later.given() == earlier.given() and later.status == :closed(:decided(verdict, name))
      :regular => has_one_more(earlier, later, name, verdict, reviewer.record.earned())
        and closes_by_threshold(later, rules)
    }
    :passed => later.status is :waiting(_)
      and later.given() == earlier.given()
      and later.passers() == earlier.passers() + [name]
      and later.is_escalated == later.needs_senior(rules)
    :put_back => later.status is :waiting(_)
      and later.given() == earlier.given()
      and later.passers() == earlier.passers()
      and later.is_escalated == later.needs_senior(rules)
  }
}

spec fn has_one_more(
  earlier: Report,
  later: Report,
  name: Name,
  verdict: Verdict,
  weight: Int,
) -> Bool {
  last = later.given().last() else return false
  later.given() == earlier.given() + [last]
    and last.reviewer == name
    and last.verdict == verdict
    and last.weight == weight
}

// It has closed if one verdict meets the threshold. If neither does, it's back in the queue, for a
// senior if it needs one.
spec fn closes_by_threshold(report: Report, rules: Category) -> Bool {
  match report.status {
    :closed(:agreed(verdict, under)) =>
      under == rules and meets_threshold(report.given(), verdict, rules)
    :waiting(_) => not meets_threshold(report.given(), :keep, rules)
      and not meets_threshold(report.given(), :remove, rules)
      and report.is_escalated == report.needs_senior(rules)
    :held(_) | :closed(:decided(_, _)) => false
  }
}

// Whether nothing changed but this reviewer, and the report that they held.
pub spec fn touches_only(before: State, after: State, name: Name) -> Bool {
  after.reviewers.differs_only_at(before.reviewers, name)
    and if before.reviewers.row(name)?.hold is some(hold) and hold.subject is :report(id) {
      after.reports.differs_only_at(before.reports, id)
    } else {
      identical(after.reports, before.reports)
    }
}
