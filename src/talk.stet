// Handles one connection: signs its client in, and then reads each line and sends its reply.
import error
import net
import tasks
import server/listener
import ./access { Directory, User }
import ./protocol
import ./rejection { Rejection }
import ./requests { Settings }

const max_line_size = 8_192
const signed_in_idle_timeout = 1h  // A reviewer may think for a long time.

pub const options: listener.Options = listener.Options {
  idle_timeout: 30s,
  request_read_timeout: 30s,
  shutdown_timeout: 4s,
  files_per_connection: 0,
  memory_per_connection: 64 << 10,
}

pub fn handle_connection(
  edit connection: listener.Connection,
  directory: Directory,
  settings: Settings,
) {
  user = sign_in(edit connection, directory) else return connection.send("ERR auth\n")
  connection.send("OK {user.role.name} {user.name}\n")
  connection.idle_timeout = signed_in_idle_timeout

  loop {
    connection.mark_idle()  // A shutdown doesn't wait for a connection that is between requests.
    line = connection.read_line(max_line_size)
    reply = requests.respond(user, line, settings) catch e {
      match e {
        // This may be the second line of a post, so the lines after it mustn't run as commands.
        Rejection(:unknown) => return connection.send("ERR unknown\n")
        Rejection(reason) => "ERR {reason.name}"
        error.Error(failure) => {
          Log.line("can't save a change: {failure}")
          return connection.send("ERR down\n")
        }
        tasks.CancelReason(_) => return connection.send("ERR down\n")
      }
    }

    connection.send("{reply}\n")
  }
}

fn sign_in(edit connection: listener.Connection, directory: Directory) -> User? {
  connection.mark_idle()
  line = connection.read_line(max_line_size)
  directory.identify(connection.socket, try protocol.parse_sign_in(line))
}

pub fn send_goodbye(socket: net.Conn, reason: listener.EndReason) {
  match reason {
    :full => _ = Net.write(socket, "ERR busy\n")
    :too_long => _ = Net.write(socket, "ERR too_long\n")
    :draining | :idle | :stopped(_) | :closed | :aborted => {}
  }
}
