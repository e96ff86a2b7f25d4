// Starts and stops the real main on a simulated network, disk and clock, for the tests in scenes/.
import server/scenarios { kill, power_loss, send_sigterm, start }
import ./bookmarks
import ./helpers { player_stars }
import ./stars { Star }

with scenarios

// A setting that's none is left to the server's default.
fn flags(year: Duration?, joins_per_day: Int?) -> List<Text> {
  var words: List<Text> = ["--listen", "127.0.0.1:8090"]
  if year is some(length) { words.append(["--year", "{length.seconds()}s"]) }
  if joins_per_day is some(limit) { words.append(["--joins-per-day", "{limit}"]) }
  words
}

pub fn with_server(year: Duration? = none, joins_per_day: Int? = none, scenario: fn()) {
  settings = flags(year, joins_per_day)
  scenarios.run(main, settings: settings.map(word => word[..]), scenario)
}

// Newcomers are settled at `stars` in that order, and then at the first free star in the table.
pub fn with_players_at(stars: [Star], year: Duration, scenario: fn()) {
  with Random = LoadedDice { stars } { with_server(year, joins_per_day: 99, scenario) }
}

shared type LoadedDice { stars: List<Star> }

LoadedDice is Random {
  fn below(self, free_stars: Int) -> Int {
    joined = player_stars.size - free_stars
    next = @stars.get(joined) else return 0
    player_stars.filter(star => not @stars[..joined].has(star)).find(next) else 0
  }

  forward bytes
}

pub type Stop = signal | kill | power_loss

pub fn restart(how: Stop) {
  match how {
    :signal => send_sigterm()
    :kill => kill()
    :power_loss => power_loss()
  }

  start([])
}

// ## A server whose journals can be damaged

// This is `main`, but reads of the journal of the star in UNREADABLE fail.
fn main_with_damage() -> u8 {
  options = cli.read<Options>("greetings") catch _ { return 2 }
  var opened = saved_state_disk.open_in(database, "data") catch _ { return 1 }
  if Env.get("UNREADABLE") is some(star) and star != "" { opened.fail_reads(star) }
  with saved_state.Store = edit opened, bookmarks.LiveBookmarks = bookmarks.Memory() {
    database.upkeep().run(() => serve(options)) catch _ { return 1 }
  }

  0
}

// As `with_players_at`, but `set_damage` can be called here.
pub fn with_fragile_journals(stars: [Star], year: Duration, scenario: fn()) {
  settings = flags(year, none)
  with Random = LoadedDice { stars } {
    scenarios.run(main_with_damage, settings: settings.map(word => word[..]), scenario)
  }
}

// Restarts the server with that star's journal unreadable, or with none damaged.
pub fn set_damage(star: Star?) {
  send_sigterm()
  start(["UNREADABLE={star?.name else ""}"])
}
