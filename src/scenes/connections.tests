// What closes a connection, and what becomes of a line that's cut short.
import net
import server/scenarios { close, send_sigterm, wait, write_bytes, write_bytes_until }
import ../main { with_players_at, with_server }
import ../protocol
import ./client { covered_by, join, notice_in, pipe, read_to_end, send, with_ann_and_bo }

with scenarios

test "a newcomer can send an empty line, ask for help, get `join` wrong and quit" {
  with_server(() => {
    expect send("newcomer", "") == protocol.banner
    expect send("newcomer", "") == ""
    expect send("newcomer", "help") == "{protocol.banner}{protocol.help}ok\n"
    expect send("newcomer", "join") == "no: a name has 1 to 24 printable characters\n"
    reply = write_bytes("newcomer", "quit\n", 1s)
    expect reply.bytes() == "bye\n".bytes and reply.is_closed()
  })
}

test "a newcomer who sends nothing for five minutes is told so, and disconnected" {
  with_server(year: 24h, () => {
    expect write_bytes("newcomer", "", 1s).bytes() == protocol.banner.bytes
    expect write_bytes("newcomer", "", 4m + 50s).bytes().is_empty()
    reply = write_bytes("newcomer", "", 20s)
    expect reply.bytes() == "bye: you were silent for too long\n".bytes and reply.is_closed()
  })
}

test "a wrong key or a stranger's line closes the connection, and the lines after it aren't run" {
  with_server(() => {
    _ = join("Ann")
    line = each("resume {"0".repeat(32)}", "resume", "status", "HELO")
    reply = write_bytes("stranger", "{line}\njoin Eve\n", 1s)
    expect reply.is_closed()
    expect reply.bytes().contains("\nno: ") and not reply.bytes().contains("Eve")
  })
}

test "a player's typo doesn't close the connection" {
  with_server(() => {
    ann = join("Ann")
    expect send(ann.connection, "hlep") == "no: that isn't a command; try `help`\n"
    expect send(ann.connection, "quit\r") == "bye\n"
  })
}

test "half a line and five minutes' silence close my connection, but silence alone doesn't" {
  with_server(year: 24h, () => {
    (ann, bo) = (join("Ann"), join("Bo"))
    expect write_bytes(ann.connection, "sta", 4m + 50s).bytes().is_empty()
    wait(20s)
    expect ann.listen() == "bye: you were silent for too long\n"
    expect bo.send("") == "ok, year 400\n"
  })
}

test "if I'm idle when the server is told to stop, I'm told so, and disconnected" {
  with_server(() => {
    ann = join("Ann")
    send_sigterm()
    reply = write_bytes(ann.connection, "", 1s)
    expect reply.bytes() == "bye: the server is stopping, and time with it\n".bytes
    expect reply.is_closed()
  })
}

// ## A line with no newline

const no_newline = "no: that line had no newline, so nothing was done\n"

test "a last line with no newline isn't run and confirms nothing, and I'm told so" {
  with_ann_and_bo((ann, _) => {
    _ = ann.send("greet sol hi")
    close(ann.connection)
    expect pipe("resume {ann.key}\nrename Cut").ends_with("\nok, year 400\n{no_newline}")
    expect pipe("resume {ann.key}\n").ends_with("\nok, year 400\n")

    // This time, the line comes after the notice.
    socket = net.connect("127.0.0.1", scenarios.port)
    for text in ["resume {ann.key}\n", "rename Cut"] {
      socket.add(text)
      wait(1s)
    }

    Net.shutdown(socket)
    expect read_to_end(socket).ends_with(no_newline)
    (_, welcome) = ann.resume()
    expect covered_by(notice_in(welcome)) == [1] and welcome.contains("Ann at Achernar")
  })
}

test "a `join` with no newline founds nothing, and I'm told so" {
  with_players_at([:achernar], 1m, () => {
    expect pipe("join Eve") == protocol.banner + no_newline
    expect join("Ann").star == :achernar
  })
}

test "wherever a script is cut, its whole lines are answered, and I'm told of any part of one" {
  with_players_at([:achernar], 1h, () => {
    ann = join("Ann")
    script = "help\n \nresume {ann.key}\r\n\nstatus\r\nrename é\n".bytes
    for size in 0..script.size {
      whole = (script[..size].find_last('\n') else -1) + 1
      expect pipe(script[..size])
        == pipe(script[..whole]) + if whole < size { no_newline } else { "" }
    }

    expect ann.send("status").contains("Ann at Achernar")
  })
}

// The listener ends these as if the client had closed them.
test "a browser's request isn't taken for a line with no newline" {
  request: List<u8> = each(copy "GET / HTTP/1.1\r\nHost: a\r\n\r\njoin Eve".bytes, [
    0x16, 3, 1, 0, 200, 1, 0, 0, 196, 3, 3, 0, 0, 0, 0, 0,
  ])
  with_server(() => {
    reply = write_bytes_until("browser", request, 1s, _ => false)
    expect reply.is_closed() and reply.bytes() == protocol.banner.bytes
  })
}
