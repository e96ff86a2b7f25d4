// The notice of what I may have missed, against a model.
import random
import server/scenarios { close, wait }
import ../helpers { pick }
import ../main { restart, with_players_at }
import ./client { Player, join, notice_in, pushed_in, send }

with scenarios

// The rule as README.md gives it, with a set of entries for each thing that it mentions.
type Inbox {
  pushed: Set<Int> = Set(),
  unconfirmed: Set<Int> = Set(),
  sent_to: Map<Text, Set<Int>> = Map(),  // Each open connection's entries, pushed or in a notice.
}

fn Inbox.hear(edit self, connection: Str, text: Str) {
  for number in pushed_in(text) {
    @sent_to.get_or_insert(connection, Set()).add(number)
    if @pushed.add(number) { @unconfirmed.add(number) }
  }
}

// The lines go together, so none of them was typed after what another one brings.
fn Inbox.type_lines(edit self, connection: Str, lines: [Str]) {
  @unconfirmed = @unconfirmed.difference(@sent_to.get(connection) else panic("it's closed"))
  @hear(connection, send(connection, lines.join("\n")))
  if lines.has("quit") { @sent_to.swap_remove(connection) }
}

fn Inbox.come_back(edit self, connection: Str, key: Str, lines: [Str]) {
  welcome = send(connection, "resume {key}" + lines.map(line => "\n{line}").join(""))
  missed = @unconfirmed.keys().sorted()
  expect notice_in(welcome) == match missed {
    [] => ""
    [only] =>
      "Entry {only} was sent since you last typed a line. If you missed it, see `journal {only}`.\n"
    else => "Entries {missed[0]} to {missed[0] + missed.size - 1} were sent since you last typed "
      + "a line. If you missed them, see `journal {missed[0]}`.\n"
  }

  expect not @pushed.has_any(Set.of(pushed_in(welcome)))
  @sent_to[connection] = Set.of(missed)
  @hear(connection, welcome)
  if lines.has("quit") { @sent_to.swap_remove(connection) }
}

fn random_lines(edit dice: random.Rng, count: Int) -> List<Str> {
  choices: List<Str> = ["", "hlep", "status", "build", "greet vega Hi", "greet sol Hi", "quit"]
  var lines = List<Str>()
  while lines.size < count and not lines.has("quit") {
    lines.push(choices[dice.below(choices.size)])
  }

  lines
}

test "however I come and go, the notice has just the entries that I haven't confirmed" {
  set_time_limit(120s)
  var dice = random.new(u64(each(0..8))), inbox = Inbox {}

  // Years are long, so that nothing arrives but in the step that waits for one.
  with_players_at([:achernar, :hamal], 1h, () => {
    ann = join("Ann")
    var bo = join("Bo")
    inbox.sent_to[ann.connection] = Set()
    for step in 0..100 {
      open = dice.choice(inbox.sent_to.keys())
      match (dice.below(16), open) {
        (0..=3, some(connection)) => {
          count = dice.between(1, 3)
          inbox.type_lines(connection, random_lines(edit dice, count))
        }
        (4..=6, some(connection)) => {
          close(connection)
          inbox.sent_to.swap_remove(connection)
        }
        (7..=11, _) => {
          for _ in 0..dice.below(3) { _ = bo.send("greet achernar Hello") }
          wait(1h, jumps: 1)
        }
        (12, _) => {
          restart(:signal)
          inbox.sent_to.clear()
          bo = bo.resume().0
        }
        else => {
          count = dice.below(3)
          inbox.come_back("Ann {step}", ann.key, random_lines(edit dice, count))
        }
      }

      for connection in inbox.sent_to.keys() {
        inbox.hear(connection, Player { ..ann, connection }.listen())
      }
    }

    // No entry was passed over.
    inbox.come_back("Ann at last", ann.key, [])
    latest = pushed_in(send("Ann at last", "journal")).last() else panic("the journal is empty")
    expect inbox.pushed.keys().sorted() == List.filled_by(latest, i => i + 1)
  })
}

// Up to 40 KB, in any mix of short and long lines.
fn random_script(edit dice: random.Rng) -> List<Text> {
  (size, widest) = (dice.below(pick(edit dice, [3_000, 9_000, 40_000])), dice.below(2_000))
  var lines = List<Text>(), used = 0
  while used <= size {
    line = pick(edit dice, ["", "hlep", "greet sol Hi"]) + " ".repeat(dice.between(0, widest))
    used += line.size + 1
    lines.push(line)
  }

  lines
}

test "however long a script is, it confirms just what had been sent before it" {
  set_time_limit(120s)
  var dice = random.new(u64(each(0..8))), inbox = Inbox {}
  with_players_at([:achernar], 1h, () => {
    ann = join("Ann")
    for step in 0..10 {
      connection = "Ann {step}"
      inbox.come_back(connection, ann.key, random_script(edit dice).map(line => line[..]))
      for _ in 0..dice.below(3) {
        inbox.type_lines(connection, random_script(edit dice).map(line => line[..]))
      }

      close(connection)
      wait(1h, jumps: 1)  // She can send five more greetings.
    }
  })
}
