// Handles one connection. A reply's last line begins with "ok" or "no".
import net
import server/listener
import ./lobby
import ./words { Name }

const max_line_size = 2_048

pub const options: listener.Options = listener.Options {
  idle_timeout: 5m,
  shutdown_timeout: 4s,
  files_per_connection: 0,
}

pub fn handle_connection(edit connection: listener.Connection) {
  connection.send("Greetings at Light Speed\nType `join NAME` to found a settlement.\n")
  connection.mark_idle()
  line = connection.read_line(max_line_size).utf8_lossy()
  name =
    Name.of(line.strip_prefix("join ") else "") else return connection.send("no: try `join NAME`\n")
  joined = lobby.join(name) catch e {
    Log.line("can't save a new settlement: {e}")
    return connection.send("no: the server couldn't save that\n")
  }

  star = joined else return connection.send("no: every star is settled\n")
  connection.send("You have founded {name} at {star.title()}.\nok\n")
}

pub fn send_goodbye(socket: net.Conn, reason: listener.EndReason) {
  match reason {
    :full => _ = Net.write(socket, "bye: the server is full\n")
    :draining => _ = Net.write(socket, "bye: the server is stopping, and time with it\n")
    :idle => _ = Net.write(socket, "bye: you were silent for too long\n")
    :too_long => _ = Net.write(socket, "bye: that line is too long\n")
    :stopped(_) | :closed | :aborted => {}
  }
}
