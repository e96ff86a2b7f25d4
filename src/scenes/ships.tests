// Ships and their list, through restarts, faults and races.
import tasks
import server/scenarios { close, wait }
import ../main { Stop, restart, with_players_at, with_server }
import ./client { Player, join }

with scenarios

// Ann's ship leaves in year 400, and Bo will buy its cargo. Years are short, so that her journal is
// still in memory in 416. A failed read of the disk stops the task that's reading, which the server
// survives (test/replies_with_damaged_journals.py) but a scene counts as a failure.
fn with_ship_to_bo(scenario: fn(Player)) {
  with_players_at([:achernar, :hamal], 2s, () => {
    (ann, bo) = (join("Ann"), join("Bo"))
    expect bo.send("standing accept 1 ice for 4 ore") == "ok, year 400\n"
    expect ann.send("ship hamal 5 ice for 20 ore").ends_with("ok, year 400\n")
    close(bo.connection)
    scenario(ann)
  })
}

fn Player.expect_ships(self, year: Int, line: Str) {
  @wait_until(year)
  expect @send("ships") == "{line}\nok, year {year}\n"
}

const outbound = "Hamal 5 ice for 20 ore, left 400: outbound, due 412"
const homebound = "Hamal 5 ice for 20 ore, left 400: homebound with 20 ore, due 424"

test "the list of ships outlasts restarts" {
  how = each(Stop.all)
  with_ship_to_bo(first => {
    var ann = copy first
    for (before, stop, after, line) in [(400, 405, 411, outbound), (420, 421, 423, homebound)] {
      ann.expect_ships(before, line)
      ann.wait_until(stop)
      restart(how)
      ann = ann.resume().0
      ann.expect_ships(after, line)
    }

    ann.expect_ships(424, "All your ships are at home.")
  })
}

test "whatever fails as a ship leaves and an answer arrives, the list agrees with my journal" {
  set_time_limit(120s)
  with_ship_to_bo(ann => {
    ann.wait_until(415)
    simulate(() => {
      _ = ann.send("ship sol 1 ice for 1 ore")
      wait(2s)
    })

    wait(5s)
    (returned, _) = ann.resume()

    // These go together, so that they're answered in the same year.
    reply = returned.send("ships\nstatus\njournal")
    lines = reply.cut_text("\nok, ").0.lines()
    sent = reply.count("your ship will offer")
    is_home = reply.contains("your ship is home with 20 ore")
    expect lines.has(homebound) == not is_home
    expect lines.count(line => line.starts_with("Sol 1 ice for 1 ore, left ")) == sent - 1
    expect reply.contains(" {3 - sent + if is_home { 1 } else { 0 }} of 3 at home")
  })
}

test "when two connections load the same goods at once, only one ship leaves" {
  with_server(() => {
    ann = join("Ann")
    players = [ann, ann.resume().0]
    line =
      "ship {if ann.star is :vega { "sol" } else { "vega" }} 25 {ann.star.good.name} for fusion"
    replies = simulate(only: [], () => tasks.map(players, player => player.send(line)))
    expect replies.count(reply => reply.contains("ok, ")) == 1
    expect replies.count(reply => reply.contains("no: you don't have 25")) == 1
    expect ann.send("ships").count("for fusion, left ") == 1
  })
}
