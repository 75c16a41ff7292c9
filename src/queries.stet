// The requests that only read.
import ./producers
import ./protocol { Query }
import ./reviewers { Profile, Reviewer }
import ./state { State }
import ./terms { Name }

// Returns the reply.
pub fn run(state: State, caller: Name, query: Query, now: Moment) -> Text {
  match query {
    :categories => listing(state.categories.all().to_list().map(((name, category)) => {
      "{name} {category.cost} {category.percent} {category.weight} {category.panel}"
    }))
    :record(name) => "OK {describe_reviewer(state.reviewer(name), now)}"
    :status(key) => "OK {producers.status(state, (caller, key))}"
    :exposure => {
      reviewer = state.reviewer(caller)
      "OK {reviewer.exposure.spent(now)} {reviewer.profile.allowance}"
    }
  }
}

fn describe_reviewer(reviewer: Reviewer, now: Moment) -> Text {
  record = reviewer.record
  spent = reviewer.exposure.spent(now)
  "{record.weight()} {record.right()} {record.wrong()} {spent} {describe_profile(reviewer.profile)}"
}

fn describe_profile(profile: Profile) -> Text {
  languages: Text = if profile.languages.is_empty() { "-" } else { profile.languages.join(",") }
  "{profile.rank.name} {profile.allowance} {languages}"
}

fn listing(lines: [Text]) -> Text {
  var reply = "OK {lines.size}"
  for line in lines { reply.add("\n{line}") }
  reply
}
