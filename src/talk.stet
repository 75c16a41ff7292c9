// Handles one connection. A write gets its reply only once it's safely on disk, and a read sees
// only what's on disk.
import codec
import error
import net
import semaphore
import tasks
import server/listener
import server/rules
import ./access { Directory, User }
import ./backlog { Backlog }
import ./commands { Context }
import ./headroom
import ./protocol { Command }
import ./purging
import ./queries
import ./rejection { Rejection }
import ./reviewing { HoldTime, Offer }
import ./state { database }
import ./terms { Age, Name }

const max_line_size = 8_192
const max_purged = 1_000           // by one request
const signed_in_idle_timeout = 1h  // A reviewer may think for a long time.

pub const options: listener.Options = listener.Options {
  idle_timeout: 30s,
  request_read_timeout: 30s,
  shutdown_timeout: 4s,
  files_per_connection: 0,
  memory_per_connection: 64 << 10,
}

pub type Chance = Int where 0 <= it <= 100  // in percent

pub data Settings { hold_time: HoldTime, practice: Chance }

// Its one permit is held for the whole of a CATEGORY. If two were sorting at once, one could move a
// report ahead of an older one that the other had yet to reach.
pub shared port Sorting = semaphore.Semaphore

pub fn handle_connection(
  edit connection: listener.Connection,
  directory: Directory,
  settings: Settings,
) {
  user = sign_in(edit connection, directory) else return connection.send("ERR auth\n")
  connection.send("OK {user.role.name} {user.name}\n")
  connection.idle_timeout = signed_in_idle_timeout

  loop {
    connection.mark_idle()  // A shutdown doesn't wait for a connection that is between requests.
    line = connection.read_line(max_line_size)
    reply = respond(user, line, settings) catch e {
      match e {
        // This may be the second line of a post, so the lines after it mustn't run as commands.
        Rejection(:unknown) => return connection.send("ERR unknown\n")
        Rejection(reason) => "ERR {reason.name}"
        error.Error(failure) => {
          Log.line("can't save a change: {failure}")
          return connection.send("ERR down\n")
        }
        tasks.CancelReason(_) => return connection.send("ERR down\n")
      }
    }

    connection.send("{reply}\n")
  }
}

fn sign_in(edit connection: listener.Connection, directory: Directory) -> User? {
  connection.mark_idle()
  line = connection.read_line(max_line_size)
  directory.identify(connection.socket, try protocol.parse_sign_in(line))
}

fn respond(user: User, line: [u8], settings: Settings) -> Text {
  match protocol.parse(user.role, line) {
    :query(query) => queries.run(database.state(), user.name, query, Clock.now())
    :command(command) => match command {
      :set_category(name, _) => semaphore.with_permit(Sorting, () => {
        reply = write(user, command, settings)
        sort_backlog(name)
        reply
      })
      :fetch => {
        // In a backlog that's half sorted, it would choose out of order, and after a long search.
        semaphore.with_permit(Sorting, () => {})
        write(user, command, settings)
      }
      else => write(user, command, settings)
    }
    :purge(producer, age) => "OK {purge(producer, age)}"
  }
}

fn write(user: User, command: Command, settings: Settings) -> Text {
  catch_up()
  reserve = headroom.Reserve(database.state())
  offer = Offer {
    ticket: codec.hex(Random.bytes(8)),
    hold_time: settings.hold_time,
    is_practice_turn: Random.below(100) < settings.practice and reserve.leaves_room_for_practice(),
    luck: Random.below(1 << 48),
  }

  has_room = reserve.leaves_room_for_new_work()
  database.change(rules.no_caller(), (state, tx) => {
    if command is :acknowledge(_, _) | :forget(_) | :set_profile(_, _) | :set_category(_, _) {
      tx.allow_when_full()
    }

    context = Context { caller: user.name, now: tx.now, offer, has_room }
    commands.run(edit state, command, context)
  })
}

fn sort_backlog(category: Name) {
  var left = Backlog { category, through: database.state().last_place }
  loop {
    size = headroom.reports_per_batch()
    left.after = database.change(rules.no_caller(), (state, tx) => {
      tx.allow_when_full()
      backlog.sort_batch(edit state, left, size, tx.now)
    }) else return
  }
}

// Returns how many reports it deleted.
fn purge(producer: Name, age: Age) -> Size {
  var total = 0
  while total < max_purged {
    size = min(headroom.reports_per_batch(), max_purged - total)
    count = database.change(rules.no_caller(), (state, tx) => {
      tx.allow_when_full()
      purging.purge_batch(edit state, producer, age, size, tx.now)
    })

    total += count
    if count < size { break }
  }

  total
}

// A command first ends every late hold. If that took more memory than there is, so would every
// command after it, so most of a large number are ended beforehand, in changes of their own.
fn catch_up() {
  while reviewing.has_many_late_holds(database.state(), Clock.now()) {
    database.change(rules.no_caller(), (state, tx) => {
      tx.allow_when_full()
      reviewing.end_batch_of_late_holds(edit state, tx.now)
    })
  }
}

pub fn send_goodbye(socket: net.Conn, reason: listener.EndReason) {
  match reason {
    :full => _ = Net.write(socket, "ERR busy\n")
    :too_long => _ = Net.write(socket, "ERR too_long\n")
    :draining | :idle | :stopped(_) | :closed | :aborted => {}
  }
}
