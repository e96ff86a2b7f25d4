// Plays the first trade in README.md, which has to show just what the server sends.
import server/scenarios { wait }
import ../main { with_players_at }
import ../protocol
import ./client { Player, between, join, send }

with scenarios

const readme: Str = embed "../../README.md"

fn expect_shown(lines: Str) {
  block = lines.lines().map(line => "    {line}\n").join("")
  expect readme.contains("\n\n{block}\n")
}

fn Player.transcript(self, lines: [Str]) -> Text {
  lines.map(line => "> {line}\n{@send(line)}").join("")
}

// Years are longer than there, so that none passes while the players type.
test "the first trade in README.md runs as shown" {
  with_players_at([:achernar, :hamal], 1m, () => {
    welcome = send("Ann", "join Ann")
    ann = Player {
      connection: "Ann",
      star: :achernar,
      key: between(welcome, "back: resume ", "\n"),
    }

    expect_shown(
      welcome
        .replace(protocol.banner, "{protocol.banner}> join Ann\n")
        .replace(ann.key, between(readme, "back: resume ", "\n"))
    )

    bo = join("Bo")
    expect_shown(bo.transcript(["standing accept 1 ice for 1 ore"]))
    expect_shown(ann.transcript(["ship hamal 10 ice for 10 ore", "ships"]))
    wait(24m)
    expect_shown(bo.listen())
    expect_shown(ann.listen())
    expect ann.send("status").contains(" 10 ore, ")
  })
}
