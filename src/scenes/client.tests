// The client that the scenes share. Each file beside this one has a subject's scenes, which run the
// real server as main.tests starts it.
import net
import tasks
import server/scenarios { wait, write_bytes, write_bytes_until }
import ../main { with_players_at }
import ../stars { Star }

with scenarios

// ## Connections

// Sends a line on the named connection, which stays open, and returns what comes back.
pub fn send(connection: Str, line: Str) -> Text {
  write_bytes(connection, "{line}\n", 1s).bytes().utf8_lossy()
}

// Sends a script on a new connection, closes the sending side, and returns all that comes back.
pub fn pipe(script: [u8]) -> Text {
  socket = net.connect("127.0.0.1", scenarios.port)
  tasks.all(
    () => read_to_end(socket),
    () => {
      _ = Net.write(socket, script)
      Net.shutdown(socket)
    },
  ).0
}

pub fn read_to_end(socket: net.Conn) -> Text {
  var output = List<u8>()
  while Net.read(socket, edit output, 64 << 10) is :ok(_) {}
  output.utf8_lossy()
}

// Waits for the whole reply, since a busy server may pause after its banner.
pub fn ask_to_join(connection: Str, name: Str) -> Text {
  write_bytes_until(
    connection,
    "join {name}\n",
    5s,
    reply => reply.bytes().contains("\nok, ") or reply.bytes().contains("\nno: "),
  )
    .bytes()
    .utf8_lossy()
}

// ## Players

pub data Player { connection: Text, star: Star, key: Text }

pub fn join(name: Str) -> Player {
  welcome = ask_to_join(name, name)
  title = between(welcome, "founded {name} at ", ".")
  star = Star.from_name(title.lower_ascii()) else panic("no star in: {welcome}")
  Player { connection: name, star, key: between(welcome, "back: resume ", "\n") }
}

// Bo is 4 light-years from Ann, and a year takes a minute.
pub fn with_ann_and_bo(scenario: fn(Player, Player)) {
  with_players_at([:achernar, :hamal], 1m, () => scenario(join("Ann"), join("Bo")))
}

pub fn Player.send(self, line: Str) -> Text { send(@connection, line) }

// Returns what has been pushed since the last read.
pub fn Player.listen(self) -> Text { write_bytes(@connection, "", 1s).bytes().utf8_lossy() }

pub fn Player.year(self) -> Int {
  between(@send(""), "ok, year ", "\n").to_int() else panic("the year isn't a number")
}

pub fn Player.wait_until(self, year: Int) {
  while @year() < year { wait(500ms) }
}

// Returns the same player on a new connection, and what they were told there.
pub fn Player.resume(self) -> (Player, Text) {
  connection = "{@connection} again"
  (Player { ..self, connection }, send(connection, "resume {@key}"))
}

// ## Reading what the server sent

// Returns the text between two marks.
pub fn between(text: Str, opening: Str, closing: Str) -> Text {
  rest = text.cut_text(opening).1 else panic("no `{opening}` in: {text}")
  rest.cut_text(closing).0
}

// Returns the numbers of the entries.
pub fn pushed_in(text: Str) -> List<Int> {
  text.lines().filter_map(line => (try line.strip_prefix("#")).cut(' ').0.to_int())
}

// Returns what comes between Ann's "Welcome back" and the status.
pub fn notice_in(welcome: Str) -> Text {
  between(welcome, "Welcome back to Achernar.\n", "settlement ")
}

// Returns the numbers of the entries that a notice points out.
pub fn covered_by(notice: Str) -> List<Int> {
  numbers = notice.words().filter_map(word => word.to_int())
  first = numbers.first() else return []
  List.filled_by(numbers[numbers.size - 1] - first + 1, i => first + i)
}
