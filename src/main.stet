// second-opinion --listen HOST:PORT [--data DIR] [--hold DURATION] [--practice PERCENT]
//
// A queue that hands each reported post to different reviewers until their verdicts settle it.
// README.md has the protocol, and the variables that hold the tokens.
import cli
import net
import semaphore
import system
import tasks
import server/listener
import server/saved_state
import ./access { Directory }
import ./requests
import ./reviewing { HoldTime }
import ./promises/secrecy
import ./state { database, upgrade_saved_data }
import ./talk

data Options is cli.Cli {
  listen: net.Address,             // where clients connect
  data: cli.File?,                 // the folder that holds the queue (data by default)
  hold: HoldTime = 10m,            // how long a reviewer has to answer
  practice: requests.Chance = 20,  // the percentage of cases that are practice
}

fn serve(address: net.Address, directory: Directory, settings: requests.Settings) {
  has_listened = listener.serve(
    address.host,
    address.port,
    talk.options,
    port => Console.line("listening on {address.line_with_port(port)}"),
    connection => talk.handle_connection(edit connection, directory, settings),
    talk.send_goodbye,
  )
  if not has_listened { tasks.quit(1) }
}

// The exit code is 2 for a bad setting, 3 if the data is in use, 4 if it's damaged, and 1 for any
// other failure.
fn main() {
  system.private_file_modes()  // so that this machine's other users can't read what it saves
  options = cli.read<Options>("second-opinion")
  directory = Directory.from_env()
  settings = requests.Settings { hold_time: options.hold, practice: options.practice }
  data: Path = options.data?.path() else "data"
  with saved_state.Store = database.open_in(data, saved_state.Options {}) {
    upgrade_saved_data()
    with requests.Sorting = semaphore.Semaphore.new(1) {
      database.upkeep().run(() => serve(options.listen, directory, settings))
    }
  }
}
