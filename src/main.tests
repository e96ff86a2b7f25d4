// These tests run the real main on a simulated network, disk and clock.
import random
import server/scenarios { kill, power_loss, send_sigterm, set_disk_fault, start, wait }
import ./feeds
import ./goods { Good, Invention }
import ./helpers { pick, player_stars }
import ./protocol
import ./scenes/client { Player, between, join, pushed_in, send, with_ann_and_bo }
import ./scenes/requests { deeds, farewell, kind_of, looks, neighbors }
import ./stars { Star, distance }

with scenarios

// ## Starting and stopping the server

// A setting that's none is left to the server's default.
fn flags(year: Duration?, joins_per_day: Int?) -> List<Text> {
  var words: List<Text> = ["--listen", "127.0.0.1:8090"]
  if year is some(length) { words.append(["--year", "{length.seconds()}s"]) }
  if joins_per_day is some(limit) { words.append(["--joins-per-day", "{limit}"]) }
  words
}

pub fn with_server(year: Duration? = none, joins_per_day: Int? = none, scenario: fn()) {
  settings = flags(year, joins_per_day)
  scenarios.run(main, settings: settings.map(word => word[..]), scenario)
}

// Newcomers are settled at `stars` in that order, and then at the first free star in the table.
pub fn with_players_at(stars: [Star], year: Duration, scenario: fn()) {
  with Random = LoadedDice { stars } { with_server(year, joins_per_day: 99, scenario) }
}

shared type LoadedDice { stars: List<Star> }

LoadedDice is Random {
  fn below(self, free_stars: Int) -> Int {
    joined = player_stars.size - free_stars
    next = @stars.get(joined) else return 0
    player_stars.filter(star => not @stars[..joined].has(star)).find(next) else 0
  }

  forward bytes
}

pub type Stop = signal | kill | power_loss

pub fn restart(how: Stop) {
  match how {
    :signal => send_sigterm()
    :kill => kill()
    :power_loss => power_loss()
  }

  start([])
}

// ## A server whose journals can be damaged

// This is `main`, but reads of the journal of the star in UNREADABLE fail.
fn main_with_damage() -> u8 {
  options = cli.read<Options>("greetings") catch _ { return 2 }
  var opened = saved_state_disk.open_in(database, "data") catch _ { return 1 }
  if Env.get("UNREADABLE") is some(star) and star != "" { opened.fail_reads(star) }
  with saved_state.Store = edit opened, feeds.Latest = feeds.Tracker() {
    database.upkeep().run(() => serve(options)) catch _ { return 1 }
  }

  0
}

// As `with_players_at`, but `set_damage` can be called here.
pub fn with_fragile_journals(stars: [Star], year: Duration, scenario: fn()) {
  settings = flags(year, none)
  with Random = LoadedDice { stars } {
    scenarios.run(main_with_damage, settings: settings.map(word => word[..]), scenario)
  }
}

// Restarts the server with that star's journal unreadable, or with none damaged.
pub fn set_damage(star: Star?) {
  send_sigterm()
  start(["UNREADABLE={star?.name else ""}"])
}

// ## Nothing outruns light

// Strangers are only there in one of the two runs, but their turn takes as long in both.
fn strangers_turn(has_strangers: Bool, act: fn()) {
  ends = Clock.now() + 10s
  if has_strangers { act() }
  wait(ends - Clock.now())
}

// Returns all that Ann is sent in years 400 to 408, and then what she's pushed in 409. She settles
// at Achernar, and Bo at Adhara, 8 light-years away. Vega and Tarazed are 9 from her.
fn what_ann_hears(has_strangers: Bool) -> (List<Text>, Text) {
  var heard = List<Text>(), afterward = ""
  strangers: List<Star> = if has_strangers { [:vega, :tarazed] } else { [] }
  with_players_at(strangers + [Star.achernar, Star.adhara], 1m, () => {
    strangers_turn(has_strangers, () => {
      for stranger in [join("Cy"), join("Di")] {
        _ = stranger.send("broadcast Secret")
        _ = stranger.send("ship achernar 5 {stranger.star.good.name} for 1 ice")
      }
    })

    welcome = send("Ann", "help\njoin Ann")
    ann = Player {
      connection: "Ann",
      star: :achernar,
      key: between(welcome, "back: resume ", "\n"),
    }

    heard.push(welcome.replace(ann.key, "KEY"))
    _ = join("Bo").send("greet achernar Hello")
    for line in ["greet vega Hi", "ship tarazed 5 ice for 1 spice", "accept 3", "hlep"] {
      heard.push(ann.send(line))
    }

    for _ in 401..=408 {
      wait(1m)
      heard.push(ann.listen())
    }

    // In her last year of quiet, strangers take every star that's left.
    strangers_turn(has_strangers, () => {
      for i in 0..44 { _ = join("Stranger {i}") }
      expect send("late", "join Late").ends_with("no: every star is settled\n")
    })

    heard.push(send("guess", "resume {"0".repeat(32)}"))
    (again, welcome_back) = ann.resume()
    heard.append([welcome_back, ann.listen()])
    for line in ["telescope", "scores", "journal", "chart vega", "chart vega 409"] {
      heard.push(again.send(line))
    }

    send_sigterm()
    heard.push(again.listen())
    start([])
    (restarted, welcome_again) = again.resume()
    heard.append([welcome_again, restarted.send("")])
    wait(1m)
    afterward = restarted.listen()
  })

  (heard, afterward)
}

test "on joining, on returning and in pushed lines, I'm told nothing of distant strangers" {
  set_time_limit(120s)
  (alone, watched) = (what_ann_hears(false), what_ann_hears(true))
  expect alone.0 == watched.0

  // A push, and `journal`.
  expect alone.0.count(text => text.contains("from Adhara (sent 400)")) == 2
  expect alone.0.last() == "ok, year 408\n"
  expect alone.1 == "" and watched.1.count("says \"Secret\"") == 2
}

fn offers_in_year_400(has_stranger: Bool) -> Text {
  var reply = ""
  with_players_at([:achernar, :vega], 1m, () => {
    ann = join("Ann")
    if has_stranger {
      expect join("Cy").send("broadcast Secret").ends_with("ok, year 400\n")
    }

    reply = ann.send("offers")
  })

  reply
}

test "a stranger's broadcast doesn't change the reply to `offers`" {
  expect offers_in_year_400(each(false, true)) == "No offers are waiting.\nok, year 400\n"
}

// Returns all that Ann is sent in years 400 to 415, and then what she's pushed in 416. Strangers
// settle each other star as soon as it's too late for its light to reach her by 415.
fn all_that_ann_is_told(has_strangers: Bool) -> (List<Text>, Text) {
  var heard = List<Text>(), afterward = ""
  strange_stars = player_stars
    .filter(star => star != :achernar and not neighbors.has(star))
    .sorted_by(star => -distance(:achernar, star))
  with_players_at([Star.achernar] + neighbors + strange_stars, 1h, () => {
    opened = Clock.now()
    var ann = join("Ann"), strangers = List<Player>()
    for neighbor in neighbors.map(star => join(star.name)) {
      for price in if neighbor.star is :hamal { [1, 999, 1][..] } else { [1][..] } {
        _ = neighbor.send("ship achernar 10 {neighbor.star.good.name} for {price} ice")
      }
    }

    for year in 400..=415 {
      for star in strange_stars[strangers.size..] {
        if not has_strangers or year + distance(star, :achernar) <= 415 { break }
        stranger = join(star.name)
        _ = stranger.send(
          "broadcast Secret\ngreet achernar Secret\nship achernar 5 {star.good.name} for 1 ice\n"
            + "standing accept any for any\nstanding accept 1 ice for 9 ore\nrename Secret"
        )
        strangers.push(stranger)
      }

      for (line, expected) in if year < 415 {
        looks + [farewell]
      } else {
        deeds + looks + [farewell]
      } {
        reply = ann.send(line)
        expect reply.contains(expected)
        heard.push(reply)
      }

      (returned, welcome) = ann.resume()
      ann = returned
      if year < 415 {
        wait(opened + 1h * (year - 399) + 1s - Clock.now(), jumps: 1)
      }

      heard.append([welcome, ann.listen()])
    }

    // These refusals come from the server, and not from her settlement.
    set_disk_fault(:full)
    heard.push(ann.send("rename Unsaved"))
    set_disk_fault(:ok)
    heard.push(ann.send("x".repeat(3_000)))
    for line in ["join", "status", "resume 0", "quit"] {
      heard.push(send("newcomer's {line}", line))
    }

    (returned, welcome) = ann.resume()
    heard.push(welcome)
    wait(1h, jumps: 1)
    afterward = returned.listen()
  })

  (heard, afterward)
}

test "no reply or refusal of any kind tells me of strangers whose light is on its way" {
  set_time_limit(120s)
  (alone, watched) = (all_that_ann_is_told(false), all_that_ann_is_told(true))
  for at, reply in alone.0 { expect reply == watched.0[at] }

  expect alone.0.has("no: the server can't do that now, and nothing was changed\n")
  expect alone.0.has("bye: that line is too long\n")
  expect alone.1 == "" and watched.1.contains("Secret")
}

// ## No refusal without cause

test "a ship can leave in a year whose five messages have gone" {
  with_ann_and_bo((ann, _) => {
    for _ in 0..5 {
      expect ann.send("greet sol Hello").ends_with("ok, year 400\n")
    }

    expect ann.send("ship sol 5 ice for 5 ore").ends_with("ok, year 400\n")
    expect ann.send("status").contains("2 of 3 at home")
  })
}

// What Ann, at Achernar, can work out from NOTES.md, her status and her journal.
type Books {
  status: Text = "",
  year: Int = 400,
  messages: List<Int> = [],    // The year of each, and
  broadcasts: List<Int> = [],  // of each that went to every star.
  ships_away: Int = 0,
  instructions: Int = 0,
  routes: List<Int> = [],
  routes_made: Int = 0,
  offers: Map<Int, (Text, Int)> = Map(),  // Each one's price, and the year that it lapses.
}

fn Books.read_entries(edit self, text: Str) {
  for line in text.lines() {
    if line.contains("your ship is home") { @ships_away -= 1 }
    if line.contains("(`accept ") {
      @offers[pushed_in(line)[0]] = (between(line, " for ", " (`accept "), @year + 30)
    }
  }

  year = @year
  @offers.retain((_, offer) => year < offer.1)
}

fn Books.count(self, opening: Str, closing: Str) -> Int {
  words = between(@status, opening, closing).words().list()
  words.last()?.to_int() else panic("no number before `{closing}` in: {@status}")
}

// `lot` is written as in a command.
fn Books.has(self, lot: Str) -> Bool {
  (amount, rest) = lot.cut(' ')
  good = rest else return between(@status, "inventions", "\n").contains(lot)
  @count("stock", " {good}") >= (amount.to_int() else panic("`{lot}` isn't a lot"))
}

// Returns a line, and whether NOTES.md allows it.
fn Books.random_command(self, edit dice: random.Rng) -> (Text, Bool) {
  to = pick(edit dice, ["hamal", "procyon", "polaris", "achernar", pick(edit dice, Star.all).name])
  invention = pick(edit dice, [pick(edit dice, Invention.all), Invention.cryonics])
  (cargo, price) = (random_lot(edit dice), random_lot(edit dice))
  offer = pick(edit dice, @offers.keys() + [dice.between(-1, 99)])
  words = pick(edit dice, ["Hi", "for 5 ore", "é".repeat(400)])
  can_transmit = @messages.count(year => year == @year) < 5
  fleet = 3 + 2 * Invention.all.count(it => it.effect is :fleet and @has(it.name))
  terms = pick(edit dice, [
    "decline",
    "accept any for any",
    "accept {cargo} for {price}",
    "accept any for 1 ice keep {dice.between(1, 1_000_000)}",
  ])

  match dice.below(18) {
    0 => (
      "invent {invention.name}",
      invention.good is :ice and not @has(invention.name) and @has("{invention.cost} ice"),
    )
    1 => ("build", Good.all.all(good => @has("{10 * @count("cities", ",")} {good.name}")))
    2 => ("rename {pick(edit dice, ["A", "hamal", "Ann 2", "é".repeat(24)])}", true)
    3..=5 => ("greet {to} {words}", to != "achernar" and can_transmit)
    6 => ("broadcast {words}", can_transmit and @broadcasts.all(year => @year - year >= 5))
    7 => (
      "offer {to} {invention.name} for {pick(edit dice, Invention.all).name}",
      to != "achernar" and can_transmit and @has(invention.name),
    )
    8 => ("ship {to} {cargo} for {price}", to != "achernar" and @has(cargo) and @ships_away < fleet)
    9 => ("accept {offer}", @offers.get(offer) is some((asked, _)) and @has(asked))
    10 => ("decline {offer}", @offers.has(offer))
    // No offer comes from Castor, so these never answer one.
    11 | 12 => ("standing {terms} from castor", @instructions < 20)
    13 => ("autobuild {pick(edit dice, ["on", "off", "off"])}", true)
    // No cargo that Ann has fetches this much, so these never send a ship.
    14 | 15 => (
      "route {if to == "polaris" { "any" } else { to }} {cargo} for 1000000 grain",
      to != "achernar" and cargo.has(' ') and not cargo.ends_with("grain") and @routes.size < 10,
    )
    16 => {
      number = dice.between(0, @routes_made + 1)
      ("route cancel {number}", @routes.has(number))
    }
    else => {
      number = dice.between(0, 22)
      ("standing cancel {number}", 1 <= number <= @instructions)
    }
  }
}

fn Books.note_done(edit self, line: Str) {
  match line.words().list() {
    ["greet" | "offer", ..] => @messages.push(@year)
    ["broadcast", ..] => {
      @messages.push(@year)
      @broadcasts.push(@year)
    }
    ["ship", ..] => @ships_away += 1
    ["accept" | "decline", number] => @offers.retain((it, _) => "{it}" != number)
    ["standing", "cancel", _] => @instructions -= 1
    ["standing", ..] => @instructions += 1
    ["route", "cancel", number] => @routes.retain(it => "{it}" != number)
    ["route", ..] => {
      @routes_made += 1
      @routes.push(@routes_made)
    }
    else => {}
  }
}

fn random_lot(edit dice: random.Rng) -> Text {
  match dice.below(4) {
    0 => pick(edit dice, Invention.all).name
    1 => "{pick(edit dice, [1, 10, 30, 1_000_000])} {pick(edit dice, Good.all).name}"
    else => "{dice.between(1, 12)} ice"
  }
}

// Checks each of Ann's replies against her books, and returns the kinds of command that were done.
fn play_by_the_books(seed: Int) -> Set<Text> {
  var dice = random.new(u64(seed)), books = Books {}, done = Set<Text>()
  with_players_at([Star.achernar] + neighbors, 1h, () => {
    ann = join("Ann")
    traders = neighbors.map(star => join(star.name))
    for trader in traders {
      _ = trader.send("standing decline\nship achernar 10 {trader.star.good.name} for 1 ice")
    }

    for year in 400..460 {
      books.year = year
      books.read_entries(ann.listen())
      books.status = ann.send("status")
      for _ in 0..dice.below(40) {
        (line, is_allowed) = books.random_command(edit dice)
        reply = ann.send(line)
        expect (line, reply.ends_with("ok, year {year}\n")) == (line, is_allowed)
        if not is_allowed { continue }
        done.add(kind_of(protocol.parse(line)))
        books.note_done(line)
        books.status = ann.send("status")
      }

      // Whatever a trader can't do is no matter.
      trader = pick(edit dice, traders)
      own = Invention.all.filter(it => it.good == trader.star.good)[0].name
      _ = trader.send(pick(edit dice, [
        "ship achernar 10 {trader.star.good.name} for 1 ice",
        "ship achernar 20 {trader.star.good.name} for {random_lot(edit dice)}",
        "invent {own}\noffer achernar {own} for {pick(edit dice, ["cryonics", "fusion"])}",
      ]))

      wait(1h, jumps: 1)
    }
  })

  done
}

test "in long games, the real server refuses a command just when NOTES.md says to" {
  set_time_limit(120s)
  var done = Set<Text>()
  for seed in 0..4 { done.add_all(play_by_the_books(seed)) }

  // `deeds` has every kind of command.
  expect done == Set.of(deeds.map(((line, _)) => kind_of(protocol.parse(line))))
}
