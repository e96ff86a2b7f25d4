// Handles one connection. A reply's last line begins with "ok" or "no".
import error
import net
import server/listener
import ./lobby { Denial, Owner }
import ./protocol { Mistake }

const max_line_size = 2_048

pub const options: listener.Options = listener.Options {
  idle_timeout: 5m,
  shutdown_timeout: 4s,
  files_per_connection: 0,
}

pub fn handle_connection(edit connection: listener.Connection, joins_per_day: Int) {
  connection.send(protocol.banner)
  owner = admit(edit connection, joins_per_day) catch e {
    match e {
      Denial(denial) => return connection.send("no: {denial}\n")
      error.Error(failure) => return connection.send(describe_outage(failure))
      listener.EndReason(reason) => fail reason
    }
  }

  if owner is some(admitted) { play(edit connection, admitted) }
}

// Returns none if the connection should close.
fn admit(edit connection: listener.Connection, joins_per_day: Int) -> Owner? {
  loop {
    connection.mark_idle()
    line = connection.read_line(max_line_size).utf8_lossy()
    entrance = protocol.parse_entrance(line) catch mistake {
      connection.send("no: {mistake.message}\n")
      continue
    }

    match entrance {
      some(:join(name)) => {
        (owner, key) = lobby.join(name, connection.source(), joins_per_day)
        connection.send(
          "You have founded {name} at {owner.star.title()}.\n"
            + "Keep this line, which is your only way back: resume {key}\n"
        )
        return owner
      }
      some(:resume(key)) => {
        owner = lobby.resume(connection.socket, key)
        connection.send("Welcome back to {owner.star.title()}.\n")
        return owner
      }
      some(:help) => connection.send("{protocol.banner}{protocol.help}ok\n")
      some(:blank) => {}
      some(:quit) => {
        connection.send("bye\n")
        return none
      }
      // The client may be speaking another protocol, so its later lines mustn't run as commands.
      none => {
        connection.send("no: connect again, and begin with `join NAME` or `resume KEY`\n")
        return none
      }
    }
  }
}

fn play(edit connection: listener.Connection, _owner: Owner) {
  connection.idle_timeout = forever  // A player may only listen.
  connection.read_timeout = 5m
  connection.send("Type `help` to see what you can do.\nok\n")
  loop {
    connection.mark_idle()
    line = connection.read_line(max_line_size).utf8_lossy()
    request = protocol.parse(line) catch mistake {
      connection.send("no: {mistake.message}\n")
      continue
    }

    match request {
      :help => connection.send("{protocol.help}ok\n")
      :blank => connection.send("ok\n")
      :quit => return connection.send("bye\n")
    }
  }
}

fn describe_outage(failure: error.Error) -> Text {
  Log.line("the store failed: {failure}")
  if failure.had_no_effect() {
    return "no: the server can't do that now, and nothing was changed\n"
  }

  "no: the server had trouble with its disk, so check whether that was done\n"
}

pub fn send_goodbye(socket: net.Conn, reason: listener.EndReason) {
  match reason {
    :full => _ = Net.write(socket, "bye: the server is full\n")
    :draining => _ = Net.write(socket, "bye: the server is stopping, and time with it\n")
    :idle => _ = Net.write(socket, "bye: you were silent for too long\n")
    :too_long => _ = Net.write(socket, "bye: that line is too long\n")
    :stopped(_) | :closed | :aborted => {}
  }
}
