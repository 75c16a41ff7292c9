// What a reviewer pays for a case, out of their exposure allowance.
import ../commands { Context }
import ../protocol { Command }
import ../reviewers { Reviewer }
import ../state { State }
import ../terms { Name }
import ./deadlines { is_end_of_time }

// ## What `commands.run` promises

// Only a FETCH hands out a case, and only to its caller, who is charged for it and can afford it.
pub spec fn only_fetch_exposes(
  before: State,
  after: State,
  command: Command,
  context: Context,
) -> Bool {
  every name: Name {
    is_unexposed(before.reviewers.row(name), after.reviewers.row(name))
      or (command is :fetch
        and name == context.caller
        and is_charged(before, after, name, context.now))
  }
}

// ## Terms

// They were handed nothing new, and their exposure is as it was.
spec fn is_unexposed(old_row: Reviewer?, new_row: Reviewer?) -> Bool {
  later = new_row else return old_row is none
  earlier = old_row else return later.hold is none
  later.exposure == earlier.exposure and (later.hold is none or later.hold == earlier.hold)
}

pub spec fn exposes_nobody(before: State, after: State) -> Bool {
  every name: Name {
    is_unexposed(before.reviewers.row(name), after.reviewers.row(name))
  }
}

// They have a new case, whose category's whole cost counts for the next 24 hours, on top of all
// that already did. If it has a cost, the total is within their allowance.
pub spec fn is_charged(before: State, after: State, name: Name, now: Moment) -> Bool {
  earlier = before.reviewers.row(name) else return false
  later = after.reviewers.row(name) else return false
  hold = later.hold else return false
  category = before.categories.row(hold.case.category) else return false
  (now < hold.ends or is_end_of_time(now))
    and if earlier.hold is some(last) { last.ends <= now }
    and later.profile == earlier.profile
    and (category.cost == 0 or later.exposure.total(now) <= earlier.profile.allowance)
    and every time: Moment {
      if now <= time < now + 24h {
        later.exposure.total(time) == earlier.exposure.total(time) + category.cost
      }
    }
}
