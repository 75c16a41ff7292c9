// The requests that only read.
import ./protocol { Query }
import ./state { State }

// Returns the reply.
pub fn run(state: State, query: Query) -> Text {
  match query {
    :categories => listing(state.categories.all().to_list().map(((name, category)) => {
      "{name} {category.cost} {category.percent} {category.weight} {category.panel}"
    }))
  }
}

fn listing(lines: [Text]) -> Text {
  var reply = "OK {lines.size}"
  for line in lines { reply.add("\n{line}") }
  reply
}
