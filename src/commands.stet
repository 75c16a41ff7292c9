// The requests that write. Each edits a draft of the State, which is discarded if it's rejected.
import ./categories { Category }
import ./producers
import ./protocol { Command }
import ./rejection { Rejection }
import ./state { State }
import ./terms { Name }

const max_categories = 100

// Returns the reply.
pub fn run(edit state: State, caller: Name, command: Command, now: Moment) -> Text {
  match command {
    :set_category(name, category) => set_category(edit state, name, category)
    :submit(key, case) => producers.submit(edit state, (caller, key), case, now)
  }

  "OK"
}

fn set_category(edit state: State, name: Name, category: Category) {
  if not state.categories.has(name) and state.categories.size() >= max_categories {
    fail Rejection.full
  }

  state.categories.put(name, category)
}
