// A player whose entries can't be read.
import server/scenarios { close, wait, write_bytes }
import ../main { set_damage, with_fragile_journals }
import ./client { Player, covered_by, join, notice_in, pushed_in }
import ./requests { deeds, looks }

with scenarios

// As in `with_ann_and_bo`. `set_damage` can be called here.
fn with_fragile_ann_and_bo(scenario: fn(Player, Player)) {
  with_fragile_journals([:achernar, :hamal], 1m, () => scenario(join("Ann"), join("Bo")))
}

fn cannot_send(first: Int) -> Text {
  "Entries from {first} on can't be sent now, because the server can't read your journal.\n"
}

test "if my entries can't be read, I'm told once and can play, and get them when they can be" {
  with_fragile_ann_and_bo((ann, bo) => {
    close(ann.connection)
    _ = bo.send("greet achernar Hello\ngreet achernar Again")
    wait(5m)
    set_damage(ann.star)
    (returned, welcome) = ann.resume()
    expect notice_in(welcome) == "" and welcome.ends_with("\nok, year 405\n{cannot_send(1)}")

    // Nothing more is tried or logged while she only listens.
    listening = scenarios.checkpoint()
    wait(5m)
    expect returned.listen() == "" and listening.log_lines() == []
    expect returned.send("rename Back") == "ok, year 410\n"
    status = returned.send("status")
    expect status.starts_with("settlement   Back at ") and status.ends_with("\nok, year 410\n")
    expect returned.send("journal") == "no: the server can't read your journal now\n"

    set_damage(none)
    (_, welcome_again) = returned.resume()
    expect notice_in(welcome_again) == "" and pushed_in(welcome_again) == [1, 2]
  })
}

// Returns Ann's replies, when her entry 1 is unconfirmed and her entry 2 hasn't been pushed.
fn replies_with_an_entry_waiting(is_damaged: Bool) -> List<Text> {
  var replies = List<Text>()
  with_fragile_ann_and_bo((ann, bo) => {
    _ = ann.send("greet hamal Hello")
    close(ann.connection)
    _ = bo.send("greet achernar Hello")
    wait(5m)
    set_damage(if is_damaged { ann.star } else { none })
    (returned, welcome) = ann.resume()
    expect covered_by(notice_in(welcome)) == [1]
    expect welcome.ends_with(cannot_send(2)) == is_damaged
    for (line, _) in looks + deeds {
      if line.words().first()
          is not some("journal" | "chart" | "greet" | "broadcast" | "offer" | "ship") {
        replies.push(returned.send(line))
      }
    }

    replies.push(write_bytes(returned.connection, "sta", 6m).bytes().utf8_lossy())

    // Her lines confirmed what the notice covered, and nothing that was never pushed.
    set_damage(none)
    (_, welcome_again) = returned.resume()
    expect notice_in(welcome_again) == ""
    expect pushed_in(welcome_again).has(2) == is_damaged
  })

  replies
}

test "every line that doesn't need my journal is answered as if it could be read" {
  expect replies_with_an_entry_waiting(true) == replies_with_an_entry_waiting(false)
}
