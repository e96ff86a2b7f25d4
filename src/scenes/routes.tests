// Routes and autobuild, through absences, restarts and faults.
import tasks
import server/scenarios { close, wait }
import ../main { Stop, restart, with_players_at }
import ./client { Player, join, with_ann_and_bo }

with scenarios

// Ann's route sends its first ship in year 404, and has enough in 452.
fn with_route_to_bo(scenario: fn(Player)) {
  with_players_at([:achernar, :hamal], 5s, () => {
    (ann, bo) = (join("Ann"), join("Bo"))
    expect bo.send("standing accept 1 ice for 4 ore") == "ok, year 400\n"
    for line in ["route hamal 5 ice for 20 ore until 40", "autobuild on"] {
      expect ann.send(line) == "ok, year 400\n"
    }

    close(bo.connection)
    scenario(ann)
  })
}

fn expect_two_voyages(ann: Player) {
  wait(5s * 55)
  (returned, welcome) = ann.resume()
  expect welcome.contains(" 40 ore, ") and welcome.contains("\nautobuild    on\nok, ")
  expect returned.send("routes").starts_with("1. Hamal 5 ice for 20 ore until 40: has enough\nok, ")
  expect returned.send("journal").cut_text("\nok, ").0 == """
    #1 year 404, to Hamal (due 416): your ship will offer 5 ice for 20 ore
    #2 year 420, from Hamal (sent 416): your offer of 5 ice for 20 ore is accepted
    #3 year 428, from Hamal (sent 416): your ship is home with 20 ore
    #4 year 428, to Hamal (due 440): your ship will offer 5 ice for 20 ore
    #5 year 444, from Hamal (sent 440): your offer of 5 ice for 20 ore is accepted
    #6 year 452, from Hamal (sent 440): your ship is home with 20 ore
    """
}

test "a route does the same whether I stay or leave" {
  with_route_to_bo(ann => {
    if each(false, true) { close(ann.connection) }
    wait(5s * 10)
    expect_two_voyages(ann)
  })
}

test "a route does the same if the server restarts" {
  with_route_to_bo(ann => {
    wait(5s * 10)
    restart(each(Stop.all))
    expect_two_voyages(ann)
  })
}

test "whatever fails as a route's ship is leaving, it leaves once and on time" {
  set_time_limit(120s)
  with_route_to_bo(ann => {
    wait(5s * 3 + 2s)
    simulate(() => wait(5s))
    expect_two_voyages(ann)
  })
}

test "when two connections make a tenth route at once, only one is made" {
  with_ann_and_bo((ann, _) => {
    line = "route any 5 ice for 20 ore"
    for _ in 0..9 { _ = ann.send(line) }
    players = [ann, ann.resume().0]
    replies = simulate(only: [], () => tasks.map(players, player => player.send(line)))
    expect replies.sorted()
      == ["no: you have too many routes; cancel one first\n", "ok, year 400\n"]
    expect ann.send("routes").count("5 ice") == 10
  })
}
