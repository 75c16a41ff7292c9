// The requests that only read.
import ./producers
import ./protocol { Query }
import ./rejection { Rejection }
import ./reports { Report }
import ./reviewers { Profile, Reviewer }
import ./state { State }
import ./terms { Name }

// Returns the reply.
pub fn run(state: State, caller: Name, query: Query, now: Moment) -> Text {
  match query {
    :categories => listing(state.categories.all().to_list().map(((name, category)) => {
      "{name} {category.cost} {category.percent} {category.weight} {category.panel}"
    }))
    :record(name) => "OK {describe_reviewer(state.reviewer(name), now)}"
    :audit(id) => listing(audit(state.reports.get(id) else fail Rejection.missing))
    :stats => "OK {state.count(:open)} {state.count(:escalated)} {state.count(:closed)}"
    :appeals => listing(state.categories.all().keys().map(name => describe_appeals(state, name)))
    :status(key) => "OK {producers.status(state, (caller, key))}"
    :results => listing(producers.results(state, caller))
    :exposure => {
      reviewer = state.reviewer(caller)
      "OK {reviewer.exposure.spent(now)} {reviewer.profile.allowance}"
    }
  }
}

// Not even an administrator sees the verdicts on an open report, since they may be a reviewer too.
fn audit(report: Report) -> List<Text> {
  opinions = report.opinions_if_closed() else fail Rejection.open
  var lines = opinions.map(opinion => "{opinion.reviewer} {opinion.verdict.name} {opinion.weight}")
  if report.appealed_if_closed() is some(:decided(verdict, senior)) {
    lines.push("{senior} {verdict.name} senior")
  }

  if report.status is :closed(:decided(verdict, senior)) {
    hearing = if report.is_appealed() { "appeal" } else { "senior" }
    lines.push("{senior} {verdict.name} {hearing}")
  }

  lines
}

fn describe_appeals(state: State, category: Name) -> Text {
  pending = state.reports.count_by(it => it.appeals, category)
  totals = state.totals_in(category)
  "{category} {pending} {totals.upheld} {totals.overturned}"
}

fn describe_reviewer(reviewer: Reviewer, now: Moment) -> Text {
  record = reviewer.record
  spent = reviewer.exposure.spent(now)
  "{record.weight()} {record.right()} {record.wrong()} {spent} {describe_profile(reviewer.profile)}"
}

fn describe_profile(profile: Profile) -> Text {
  languages: Text = if profile.languages.is_empty() { "-" } else { profile.languages.join(",") }
  "{profile.rank.name} {profile.allowance} {languages}"
}

fn listing(lines: [Text]) -> Text {
  var reply = "OK {lines.size}"
  for line in lines { reply.add("\n{line}") }
  reply
}
