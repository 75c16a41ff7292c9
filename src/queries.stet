// The requests that only read.
import ./producers
import ./protocol { Query }
import ./state { State }
import ./terms { Name }

// Returns the reply.
pub fn run(state: State, caller: Name, query: Query, now: Moment) -> Text {
  match query {
    :categories => listing(state.categories.all().to_list().map(((name, category)) => {
      "{name} {category.cost} {category.percent} {category.weight} {category.panel}"
    }))
    :status(key) => "OK {producers.status(state, (caller, key))}"
    :exposure => {
      reviewer = state.reviewer(caller)
      "OK {reviewer.exposure.spent(now)} {reviewer.profile.allowance}"
    }
  }
}

fn listing(lines: [Text]) -> Text {
  var reply = "OK {lines.size}"
  for line in lines { reply.add("\n{line}") }
  reply
}
