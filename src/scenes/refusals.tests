// No command is refused without cause. `Books` is a model of the list of reasons in NOTES.md.
import random
import server/scenarios { wait }
import ../goods { Good, Invention }
import ../helpers { pick }
import ../main { with_players_at }
import ../protocol
import ../stars { Star }
import ./client { between, join, pushed_in, with_ann_and_bo }
import ./requests { deeds, kind_of, neighbors }

with scenarios

test "a ship can leave in a year whose five messages have gone" {
  with_ann_and_bo((ann, _) => {
    for _ in 0..5 {
      expect ann.send("greet sol Hello").ends_with("ok, year 400\n")
    }

    expect ann.send("ship sol 5 ice for 5 ore").ends_with("ok, year 400\n")
    expect ann.send("status").contains("2 of 3 at home")
  })
}

// What Ann, at Achernar, can work out from NOTES.md, her status and her journal.
type Books {
  status: Text = "",
  year: Int = 400,
  messages: List<Int> = [],    // The year of each, and
  broadcasts: List<Int> = [],  // of each that went to every star.
  ships_away: Int = 0,
  instructions: Int = 0,
  routes: List<Int> = [],
  routes_made: Int = 0,
  offers: Map<Int, (Text, Int)> = Map(),  // Each one's price, and the year that it lapses.
}

fn Books.read_entries(edit self, text: Str) {
  for line in text.lines() {
    if line.contains("your ship is home") { @ships_away -= 1 }
    if line.contains("(`accept ") {
      @offers[pushed_in(line)[0]] = (between(line, " for ", " (`accept "), @year + 30)
    }
  }

  year = @year
  @offers.retain((_, offer) => year < offer.1)
}

fn Books.count(self, opening: Str, closing: Str) -> Int {
  words = between(@status, opening, closing).words().list()
  words.last()?.to_int() else panic("no number before `{closing}` in: {@status}")
}

// `lot` is written as in a command.
fn Books.has(self, lot: Str) -> Bool {
  (amount, rest) = lot.cut(' ')
  good = rest else return between(@status, "inventions", "\n").contains(lot)
  @count("stock", " {good}") >= (amount.to_int() else panic("`{lot}` isn't a lot"))
}

// Returns a line, and whether NOTES.md allows it.
fn Books.random_command(self, edit dice: random.Rng) -> (Text, Bool) {
  to = pick(edit dice, ["hamal", "procyon", "polaris", "achernar", pick(edit dice, Star.all).name])
  invention = pick(edit dice, [pick(edit dice, Invention.all), Invention.cryonics])
  (cargo, price) = (random_lot(edit dice), random_lot(edit dice))
  offer = pick(edit dice, @offers.keys() + [dice.between(-1, 99)])
  words = pick(edit dice, ["Hi", "for 5 ore", "é".repeat(400)])
  can_transmit = @messages.count(year => year == @year) < 5
  fleet = 3 + 2 * Invention.all.count(it => it.effect is :fleet and @has(it.name))
  terms = pick(edit dice, [
    "decline",
    "accept any for any",
    "accept {cargo} for {price}",
    "accept any for 1 ice keep {dice.between(1, 1_000_000)}",
  ])

  match dice.below(18) {
    0 => (
      "invent {invention.name}",
      invention.good is :ice and not @has(invention.name) and @has("{invention.cost} ice"),
    )
    1 => ("build", Good.all.all(good => @has("{10 * @count("cities", ",")} {good.name}")))
    2 => ("rename {pick(edit dice, ["A", "hamal", "Ann 2", "é".repeat(24)])}", true)
    3..=5 => ("greet {to} {words}", to != "achernar" and can_transmit)
    6 => ("broadcast {words}", can_transmit and @broadcasts.all(year => @year - year >= 5))
    7 => (
      "offer {to} {invention.name} for {pick(edit dice, Invention.all).name}",
      to != "achernar" and can_transmit and @has(invention.name),
    )
    8 => ("ship {to} {cargo} for {price}", to != "achernar" and @has(cargo) and @ships_away < fleet)
    9 => ("accept {offer}", @offers.get(offer) is some((asked, _)) and @has(asked))
    10 => ("decline {offer}", @offers.has(offer))
    // No offer comes from Castor, so these never answer one.
    11 | 12 => ("standing {terms} from castor", @instructions < 20)
    13 => ("autobuild {pick(edit dice, ["on", "off", "off"])}", true)
    // No cargo that Ann has fetches this much, so these never send a ship.
    14 | 15 => (
      "route {if to == "polaris" { "any" } else { to }} {cargo} for 1000000 grain",
      to != "achernar" and cargo.has(' ') and not cargo.ends_with("grain") and @routes.size < 10,
    )
    16 => {
      number = dice.between(0, @routes_made + 1)
      ("route cancel {number}", @routes.has(number))
    }
    else => {
      number = dice.between(0, 22)
      ("standing cancel {number}", 1 <= number <= @instructions)
    }
  }
}

fn Books.note_done(edit self, line: Str) {
  match line.words().list() {
    ["greet" | "offer", ..] => @messages.push(@year)
    ["broadcast", ..] => {
      @messages.push(@year)
      @broadcasts.push(@year)
    }
    ["ship", ..] => @ships_away += 1
    ["accept" | "decline", number] => @offers.retain((it, _) => "{it}" != number)
    ["standing", "cancel", _] => @instructions -= 1
    ["standing", ..] => @instructions += 1
    ["route", "cancel", number] => @routes.retain(it => "{it}" != number)
    ["route", ..] => {
      @routes_made += 1
      @routes.push(@routes_made)
    }
    else => {}
  }
}

fn random_lot(edit dice: random.Rng) -> Text {
  match dice.below(4) {
    0 => pick(edit dice, Invention.all).name
    1 => "{pick(edit dice, [1, 10, 30, 1_000_000])} {pick(edit dice, Good.all).name}"
    else => "{dice.between(1, 12)} ice"
  }
}

// Checks each of Ann's replies against her books, and returns the kinds of command that were done.
fn play_by_the_books(seed: Int) -> Set<Text> {
  var dice = random.new(u64(seed)), books = Books {}, done = Set<Text>()
  with_players_at([Star.achernar] + neighbors, 1h, () => {
    ann = join("Ann")
    traders = neighbors.map(star => join(star.name))
    for trader in traders {
      _ = trader.send("standing decline\nship achernar 10 {trader.star.good.name} for 1 ice")
    }

    for year in 400..460 {
      books.year = year
      books.read_entries(ann.listen())
      books.status = ann.send("status")
      for _ in 0..dice.below(40) {
        (line, is_allowed) = books.random_command(edit dice)
        reply = ann.send(line)
        expect (line, reply.ends_with("ok, year {year}\n")) == (line, is_allowed)
        if not is_allowed { continue }
        done.add(kind_of(protocol.parse(line)))
        books.note_done(line)
        books.status = ann.send("status")
      }

      // Whatever a trader can't do is no matter.
      trader = pick(edit dice, traders)
      own = Invention.all.filter(it => it.good == trader.star.good)[0].name
      _ = trader.send(pick(edit dice, [
        "ship achernar 10 {trader.star.good.name} for 1 ice",
        "ship achernar 20 {trader.star.good.name} for {random_lot(edit dice)}",
        "invent {own}\noffer achernar {own} for {pick(edit dice, ["cryonics", "fusion"])}",
      ]))

      wait(1h, jumps: 1)
    }
  })

  done
}

test "in long games, the real server refuses a command just when NOTES.md says to" {
  set_time_limit(120s)
  var done = Set<Text>()
  for seed in 0..4 { done.add_all(play_by_the_books(seed)) }

  // `deeds` has every kind of command.
  expect done == Set.of(deeds.map(((line, _)) => kind_of(protocol.parse(line))))
}
