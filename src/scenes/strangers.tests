// Nothing outruns light. Each game is played with and without distant strangers, and Ann has to be
// sent the same bytes in both.
import server/scenarios { send_sigterm, set_disk_fault, start, wait }
import ../helpers { player_stars }
import ../main { with_players_at }
import ../stars { Star, distance }
import ./client { Player, between, join, send }
import ./requests { deeds, farewell, looks, neighbors }

with scenarios

// Strangers are only there in one of the two runs, but their turn takes as long in both.
fn strangers_turn(has_strangers: Bool, act: fn()) {
  ends = Clock.now() + 10s
  if has_strangers { act() }
  wait(ends - Clock.now())
}

// Returns all that Ann is sent in years 400 to 408, and then what she's pushed in 409. She settles
// at Achernar, and Bo at Adhara, 8 light-years away. Vega and Tarazed are 9 from her.
fn what_ann_hears(has_strangers: Bool) -> (List<Text>, Text) {
  var heard = List<Text>(), afterward = ""
  strangers: List<Star> = if has_strangers { [:vega, :tarazed] } else { [] }
  with_players_at(strangers + [Star.achernar, Star.adhara], 1m, () => {
    strangers_turn(has_strangers, () => {
      for stranger in [join("Cy"), join("Di")] {
        _ = stranger.send("broadcast Secret")
        _ = stranger.send("ship achernar 5 {stranger.star.good.name} for 1 ice")
      }
    })

    welcome = send("Ann", "help\njoin Ann")
    ann = Player {
      connection: "Ann",
      star: :achernar,
      key: between(welcome, "back: resume ", "\n"),
    }

    heard.push(welcome.replace(ann.key, "KEY"))
    _ = join("Bo").send("greet achernar Hello")
    for line in ["greet vega Hi", "ship tarazed 5 ice for 1 spice", "accept 3", "hlep"] {
      heard.push(ann.send(line))
    }

    for _ in 401..=408 {
      wait(1m)
      heard.push(ann.listen())
    }

    // In her last year of quiet, strangers take every star that's left.
    strangers_turn(has_strangers, () => {
      for i in 0..44 { _ = join("Stranger {i}") }
      expect send("late", "join Late").ends_with("no: every star is settled\n")
    })

    heard.push(send("guess", "resume {"0".repeat(32)}"))
    (again, welcome_back) = ann.resume()
    heard.append([welcome_back, ann.listen()])
    for line in ["telescope", "scores", "journal", "chart vega", "chart vega 409"] {
      heard.push(again.send(line))
    }

    send_sigterm()
    heard.push(again.listen())
    start([])
    (restarted, welcome_again) = again.resume()
    heard.append([welcome_again, restarted.send("")])
    wait(1m)
    afterward = restarted.listen()
  })

  (heard, afterward)
}

test "on joining, on returning and in pushed lines, I'm told nothing of distant strangers" {
  set_time_limit(120s)
  (alone, watched) = (what_ann_hears(false), what_ann_hears(true))
  expect alone.0 == watched.0

  // A push, and `journal`.
  expect alone.0.count(text => text.contains("from Adhara (sent 400)")) == 2
  expect alone.0.last() == "ok, year 408\n"
  expect alone.1 == "" and watched.1.count("says \"Secret\"") == 2
}

fn offers_in_year_400(has_stranger: Bool) -> Text {
  var reply = ""
  with_players_at([:achernar, :vega], 1m, () => {
    ann = join("Ann")
    if has_stranger {
      expect join("Cy").send("broadcast Secret").ends_with("ok, year 400\n")
    }

    reply = ann.send("offers")
  })

  reply
}

test "a stranger's broadcast doesn't change the reply to `offers`" {
  expect offers_in_year_400(each(false, true)) == "No offers are waiting.\nok, year 400\n"
}

// Returns all that Ann is sent in years 400 to 415, and then what she's pushed in 416. Strangers
// settle each other star as soon as it's too late for its light to reach her by 415.
fn all_that_ann_is_told(has_strangers: Bool) -> (List<Text>, Text) {
  var heard = List<Text>(), afterward = ""
  strange_stars = player_stars
    .filter(star => star != :achernar and not neighbors.has(star))
    .sorted_by(star => -distance(:achernar, star))
  with_players_at([Star.achernar] + neighbors + strange_stars, 1h, () => {
    opened = Clock.now()
    var ann = join("Ann"), strangers = List<Player>()
    for neighbor in neighbors.map(star => join(star.name)) {
      for price in if neighbor.star is :hamal { [1, 999, 1][..] } else { [1][..] } {
        _ = neighbor.send("ship achernar 10 {neighbor.star.good.name} for {price} ice")
      }
    }

    for year in 400..=415 {
      for star in strange_stars[strangers.size..] {
        if not has_strangers or year + distance(star, :achernar) <= 415 { break }
        stranger = join(star.name)
        _ = stranger.send(
          "broadcast Secret\ngreet achernar Secret\nship achernar 5 {star.good.name} for 1 ice\n"
            + "standing accept any for any\nstanding accept 1 ice for 9 ore\nrename Secret"
        )
        strangers.push(stranger)
      }

      for (line, expected) in if year < 415 {
        looks + [farewell]
      } else {
        deeds + looks + [farewell]
      } {
        reply = ann.send(line)
        expect reply.contains(expected)
        heard.push(reply)
      }

      (returned, welcome) = ann.resume()
      ann = returned
      if year < 415 {
        wait(opened + 1h * (year - 399) + 1s - Clock.now(), jumps: 1)
      }

      heard.append([welcome, ann.listen()])
    }

    // These refusals come from the server, and not from her settlement.
    set_disk_fault(:full)
    heard.push(ann.send("rename Unsaved"))
    set_disk_fault(:ok)
    heard.push(ann.send("x".repeat(3_000)))
    for line in ["join", "status", "resume 0", "quit"] {
      heard.push(send("newcomer's {line}", line))
    }

    (returned, welcome) = ann.resume()
    heard.push(welcome)
    wait(1h, jumps: 1)
    afterward = returned.listen()
  })

  (heard, afterward)
}

test "no reply or refusal of any kind tells me of strangers whose light is on its way" {
  set_time_limit(120s)
  (alone, watched) = (all_that_ann_is_told(false), all_that_ann_is_told(true))
  for at, reply in alone.0 { expect reply == watched.0[at] }

  expect alone.0.has("no: the server can't do that now, and nothing was changed\n")
  expect alone.0.has("bye: that line is too long\n")
  expect alone.1 == "" and watched.1.contains("Secret")
}
