// Joining and returning.
import random
import tasks
import server/scenarios { count_files_containing, set_disk_fault, wait }
import ../government
import ../main { restart, with_server }
import ./client { ask_to_join, join, send }

with scenarios

test "newcomers who join at once get different stars" {
  with_server(() => {
    players = simulate(only: [], () => tasks.map_index(3, i => join("Player {i}")))
    expect Set.of(players.map(player => player.star)).size == 3
  })
}

test "a name that's in use isn't refused, since that would be news of another star" {
  with_server(() => {
    _ = join("Twin")
    expect send("other", "join Twin").contains("You have founded Twin")
  })
}

test "a key opens its own settlement after a power failure, and isn't on the disk" {
  with_server(() => {
    players = [join("Ann"), join("Bo")]
    restart(:power_loss)
    for player in players {
      expect send(player.key, "resume {player.key}").contains("back to {player.star.title()}.")
      expect count_files_containing(player.key) == 0
    }
  })
}

test "when only old colonies and players are left, a newcomer is turned away" {
  with_server(joins_per_day: 99, () => {
    stars = Set.of(List.filled_by(48, i => join("Player {i}").star))
    expect stars.size == 48 and not stars.has_any(Set.of(government.old_colonies))
    for i in 0..60 {
      expect send("late {i}", "join Late").ends_with("no: every star is settled\n")
    }
  })
}

// ## The limit on joins

test "one address can't take every star" {
  with_server(() => {
    for i in 0..8 { _ = join("Player {i}") }
    expect send("ninth", "join Ninth").contains("no: your address has founded enough")
  })
}

test "an address that has founded its eight settlements waits a day for more" {
  with_server(year: 24h, () => {
    for i in 0..8 { _ = join("Player {i}") }
    wait(23h, jumps: 2)
    expect send("early", "join Early").contains("no: your address has founded enough")
    wait(1h, jumps: 2)
    expect send("later", "join Later").contains("You have founded Later")
  })
}

test "joins that couldn't be saved don't use up an address's settlements" {
  with_server(year: 24h, () => {
    set_disk_fault(:full)
    for i in 0..9 {
      expect send("try {i}", "join Ann").ends_with("nothing was changed\n")
    }

    set_disk_fault(:ok)
    wait(1m)
    for i in 0..8 { _ = join("Player {i}") }
  })
}

test "whenever joins come, one is over the limit just if eight were founded in the past day" {
  set_time_limit(120s)
  var dice = random.new(u64(each(0..4))), founded = List<Moment>(), refusals = 0
  with_server(year: 24h, () => {
    for attempt in 0..40 {
      // The extra minutes keep two joins from being exactly a day apart.
      wait(1h * dice.below(4) + 7m, jumps: 1)
      is_full = dice.chance(0.25)
      set_disk_fault(if is_full { :full } else { :ok }, optional: true)
      reply = send("attempt {attempt}", "join Ann")
      set_disk_fault(:ok)
      if founded.count(at => Clock.now() - at < 24h) >= 8 {
        expect reply.ends_with("no: your address has founded enough settlements for today\n")
        refusals += 1
      } else if is_full {
        expect reply.ends_with("nothing was changed\n")
      } else {
        expect reply.contains("You have founded Ann")
        founded.push(Clock.now())
      }
    }
  })

  expect refusals > 0 and founded.size > 8
}

test "of nine who join at once from one address, eight get stars" {
  with_server(() => {
    replies = simulate(only: [], () => tasks.map_index(9, i => ask_to_join("Player {i}", "Ann")))
    expect replies.count(reply => reply.contains("You have founded")) == 8
    expect replies.count(reply => reply.contains("no: your address has founded enough")) == 1
  })
}
