// The notice of what I may have missed. notice_model.tests checks it over random visits.
import net
import server/scenarios { close, send_sigterm, set_disk_fault, start, wait, write_bytes }
import ../main { Stop, restart, with_players_at }
import ./client {
  Player, covered_by, join, notice_in, pipe, pushed_in, read_to_end, with_ann_and_bo,
}

with scenarios

const notice_of_three =
  "Entries 1 to 3 were sent since you last typed a line. If you missed them, see `journal 1`.\n"

// Ann greets Bo, and types nothing more while his greeting and his ship arrive.
fn doze_through_three_entries(ann: Player, bo: Player) {
  _ = ann.send("greet hamal Hello")
  _ = bo.send("greet achernar Hello")
  _ = bo.send("ship achernar 5 ore for 5 ice")
  wait(13m)
}

test "I'm told of the entries that were pushed since I last typed, until I type again" {
  with_ann_and_bo((ann, bo) => {
    doze_through_three_entries(ann, bo)
    (second, welcome) = ann.resume()
    expect notice_in(welcome) == notice_of_three and pushed_in(welcome) == []
    expect pushed_in(ann.listen()) == [2, 3]

    close(ann.connection)
    close(second.connection)
    (third, welcome_again) = second.resume()
    expect welcome_again == welcome

    _ = third.send("")
    close(third.connection)
    expect notice_in(third.resume().1) == ""
  })
}

test "an entry that waited for me is pushed once, and then pointed out" {
  with_ann_and_bo((ann, bo) => {
    _ = ann.send("greet hamal Hello")
    _ = ann.send("quit")
    _ = bo.send("greet achernar Hello")
    wait(5m)
    (second, welcome) = ann.resume()
    expect notice_in(welcome) == "" and pushed_in(welcome) == [2]

    close(second.connection)
    (_, welcome_again) = second.resume()
    expect notice_in(welcome_again)
      == "Entry 2 was sent since you last typed a line. If you missed it, see `journal 2`.\n"
    expect pushed_in(welcome_again) == []
  })
}

test "the notice outlasts a restart" {
  with_ann_and_bo((ann, bo) => {
    doze_through_three_entries(ann, bo)
    restart(each(Stop.all))
    (_, welcome) = ann.resume()
    expect notice_in(welcome) == notice_of_three and pushed_in(welcome) == []
  })
}

test "any line confirms an entry, on any connection that was sent it" {
  line = each("hlep", "", "quit", "status", "build", "resume 0", "x".repeat(3_000))
  with_ann_and_bo((ann, bo) => {
    (second, _) = ann.resume()
    _ = bo.send("greet achernar Hello")
    wait(5m)
    expect pushed_in(ann.listen()) == [1] and pushed_in(second.listen()) == [1]
    _ = second.send(line)
    if each(false, true) { restart(:signal) }
    expect notice_in(second.resume().1) == ""
  })
}

test "a line that I typed before an entry was pushed doesn't confirm it" {
  with_ann_and_bo((ann, _) => {
    set_disk_fault(:slow(5s))
    for line in ["greet hamal Hello", "status", "quit"] { expect ann.send(line) == "" }
    set_disk_fault(:ok)
    wait(20s)
    expect pushed_in(ann.listen()) == [1]
    expect covered_by(notice_in(ann.resume().1)) == [1]
  })
}

test "a long script doesn't clear the notice, but a line that I type after reading it does" {
  lines = each(579, 580, 5_000)
  with_ann_and_bo((ann, _) => {
    expect pushed_in(ann.send("greet sol hi")) == [1]
    close(ann.connection)
    expect pipe("resume {ann.key}\n" + "status\n".repeat(lines)).count("\nok, ") == 1 + lines

    (returned, welcome) = ann.resume()
    expect notice_in(welcome)
      == "Entry 1 was sent since you last typed a line. If you missed it, see `journal 1`.\n"
    _ = returned.send("")
    expect notice_in(returned.resume().1) == ""
  })
}

test "a script of long greetings confirms none of its own entries" {
  with_ann_and_bo((ann, _) => {
    close(ann.connection)
    _ = pipe("resume {ann.key}\n" + "greet sol {"あ".repeat(300)}\n".repeat(5) + "quit\n")
    expect notice_in(ann.resume().1)
      == "Entries 1 to 5 were sent since you last typed a line. If you missed them, see `journal 1`.\n"
  })
}

test "the notice has an entry whose push is still being saved when I return or the server stops" {
  with_ann_and_bo((ann, bo) => {
    _ = bo.send("greet achernar Hello")
    set_disk_fault(:slow(800ms))
    expect pushed_in(write_bytes(ann.connection, "", 5m).bytes().utf8_lossy()) == [1]
    if each(false, true) {
      send_sigterm()
      set_disk_fault(:ok)
      start([])
    }

    (_, welcome) = ann.resume()
    expect covered_by(notice_in(welcome)) == [1] and pushed_in(welcome) == []
  })
}

test "if a confirmation can't be saved, my line is answered all the same" {
  (line, reply) = each(
    ("", "ok, year 400\n"),
    ("hlep", "no: that isn't a command; try `help`\n"),
    ("accept 1", "no: no offer with that number is waiting; try `offers`\n"),
    ("quit", "bye\n"),
  )
  with_ann_and_bo((ann, _) => {
    _ = ann.send("greet hamal Hello")
    set_disk_fault(if each(false, true) { :full } else { :error })
    expect ann.send(line) == reply
    expect notice_in(ann.resume().1) == ""
  })
}

test "I can return and look around while the disk has stalled" {
  with_ann_and_bo((ann, bo) => {
    _ = ann.send("greet hamal Hello")
    set_disk_fault(:slow(10m))
    expect bo.send("rename Stuck") == ""
    (returned, welcome) = ann.resume()
    expect covered_by(notice_in(welcome)) == [1]
    expect returned.send("offers") == "No offers are waiting.\nok, year 400\n"
  })
}

// The network holds 64 KB that she hasn't read, which is under 41 of these entries.
test "a line that comes while a push is held up confirms nothing that was still to be sent" {
  entries = each(45, 100, 130)
  with_ann_and_bo((ann, bo) => {
    close(ann.connection)
    for _ in 0..entries / 5 {
      _ = bo.send("greet achernar {"🔭".repeat(400)}\n".repeat(5))
      wait(1m)
    }

    wait(4m)
    socket = net.connect("127.0.0.1", scenarios.port)
    for line in ["resume {ann.key}", "quit"] {
      socket.add("{line}\n")
      wait(1s)
    }

    expect pushed_in(read_to_end(socket)).size == entries
    missed = covered_by(notice_in(ann.resume().1))
    expect missed.has(41) and missed.has(entries)
  })
}

test "whatever fails, an entry that I haven't confirmed is pointed out or pushed again" {
  set_time_limit(120s)
  with_players_at([:achernar, :hamal], 5s, () => {
    (ann, bo) = (join("Ann"), join("Bo"))
    _ = ann.send("greet hamal Hello")
    _ = bo.send("greet achernar Hello")
    close(bo.connection)
    wait(15s)
    simulate(() => {
      _ = ann.send("greet hamal Again")  // This confirms her first entry, at most.
      wait(5s)
    })

    wait(30s)
    (returned, welcome) = ann.resume()
    told = covered_by(notice_in(welcome)) + pushed_in(welcome)
    journal = pushed_in(returned.send("journal"))
    expect journal.size >= 2 and (told == journal or told == journal[1..])
  })
}
