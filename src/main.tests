// These tests run the real main on a simulated network, disk and clock.
import tasks
import server/scenarios { write_bytes }
import ./stars { Star }

with scenarios

fn with_server(scenario: fn()) {
  scenarios.run(main, settings: ["--listen", "127.0.0.1:8090"], scenario)
}

// Sends a line on the named connection, which stays open, and returns what comes back.
fn send(connection: Str, line: Str) -> Text {
  write_bytes(connection, "{line}\n", 1s).bytes().utf8_lossy()
}

// Returns the text between two marks.
fn between(text: Str, opening: Str, closing: Str) -> Text {
  rest = text.cut_text(opening).1 else panic("no `{opening}` in: {text}")
  rest.cut_text(closing).0
}

fn star_in(welcome: Str) -> Star {
  Star.from_name(between(welcome, " at ", ".").lower_ascii()) else panic("no star in: {welcome}")
}

test "newcomers who join at once get different stars, even with the same name" {
  with_server(() => {
    replies = simulate(only: [], () => tasks.map_index(3, i => send("client-{i}", "join Twin")))
    expect Set.of(replies.map(reply => star_in(between(reply, "founded", "\n")))).size == 3
  })
}
