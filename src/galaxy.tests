// Long games of random commands, checked against the rules in NOTES.md.
import sha256
import ./goods { Good, Invention }
import ./helpers {
  enter, enter_all, pass_years, pick, player_stars, reply_to, report, settle, settled,
}
import ./offers { Lot, Offer }
import ./protocol
import ./voyages { Ship }

// These are 4 to 15 light-years apart. Sol is an old colony in a galaxy that has begun, and Izar is
// left empty.
const players: List<Star> = [:bellatrix, :electra, :naos, :dubhe, :rasalhague]
const destinations: List<Star> = players + [Star.sol, Star.izar]

// Returns a line that often succeeds. It depends on nothing but the dice and the star.
fn random_line(edit dice: random.Rng, star: Star, others: [Star] = destinations) -> Text {
  other = pick(edit dice, others)
  (own, theirs) = (star.good.name, other.good.name)
  mine = Invention.all.filter(invention => invention.good == star.good)[0].name
  wanted = Invention.all.filter(invention => invention.good == other.good)[0].name
  (small, number) = (dice.between(1, 6), dice.between(1, 80))
  lines: List<Text> = [
    "greet {other.name} hello {number}",
    "broadcast hello {number}",
    "rename Town {number}",
    "invent {mine}",
    "build",
    "autobuild {if number > 20 { "on" } else { "off" }}",
    "offer {other.name} {mine} for {wanted}",
    "ship {other.name} {small} {own} for 3 {theirs}",
    "ship {other.name} {small} {own} for {wanted}",
    "ship {other.name} {mine} for {small} {theirs}",
    "accept {number}",
    "decline {number}",
    "standing accept 1 {theirs} for 1 {own}",
    "standing accept 1 {theirs} for 1 {own} keep {number}",
    "standing accept any for any",
    "standing decline from {other.name}",
    "standing cancel {small}",
    "route {other.name} {small} {own} for 3 {theirs} until {number}",
    "route any {small} {own} for 3 {theirs} keep {number}",
    "route cancel {small}",
  ]
  pick(edit dice, lines)
}

fn everything_shown(edit galaxy: Galaxy, star: Star, others: [Star] = destinations) -> List<Text> {
  var lines: List<Text> = [
    "", "help", "status", "inventions", "offers", "standing", "routes", "journal", "telescope",
    "scores", "ships",
  ]
  for first in [-1, 1, galaxy.journals.size(star), galaxy.journals.size(star) + 1] {
    lines.push("journal {first}")
  }

  for other in others {
    lines.append(["telescope {other.name}", "chart {other.name}"])
    for offset in [-5, 1, 100] { lines.push("chart {other.name} {galaxy.year + offset}") }
  }

  lines.map(line => enter(edit galaxy, star, line))
}

// ## Nothing outruns light

test "two galaxies that differ at one star look alike from the others until its light arrives" {
  set_time_limit(120s)
  var dice = random.new(u64(each(0..10))), plain = Galaxy.new()
  plain.begin(dice.next())
  origin = pick(edit dice, players)
  others = players.filter(star => star != origin)
  for star in others { settle(edit plain, star) }

  // The difference is either what the origin's owner does, or that it's settled at all.
  was_settled = dice.chance(0.7)
  if was_settled { settle(edit plain, origin) }
  for _ in 0..40 {
    for star in if was_settled { copy players } else { copy others } {
      _ = enter(edit plain, star, random_line(edit dice, star))
    }

    pass_years(edit plain, 1)
  }

  var altered = copy plain
  if not was_settled { settle(edit altered, origin) }
  enter_all(edit altered, origin, ["rename Secret"])
  for years_since in 0..20 {
    for _ in 0..10 {
      _ = enter(edit altered, origin, random_line(edit dice, origin))
    }

    for star in others {
      line = random_line(edit dice, star)
      replies = (enter(edit plain, star, line), enter(edit altered, star, line))
      if years_since < light_years(origin, star) {
        expect replies.0 == replies.1
        expect everything_shown(edit plain, star) == everything_shown(edit altered, star)
      } else if years_since == light_years(origin, star) {
        expect everything_shown(edit plain, star) != everything_shown(edit altered, star)
      }
    }

    pass_years(edit plain, 1)
    pass_years(edit altered, 1)
  }
}

// Gives a settlement 60 of every good, so that it can build without trading first.
fn Galaxy.endow(edit self, star: Star) {
  var home = @home(star)
  for good in Good.all {
    gift = Offer { gives: :goods(60, good), wants: :goods(1, star.good), ship: Ship { pace: 6 } }
    home.receive(0, Letter { from: :sol, to: star, left: @year, content: :offer(gift) })
    _ = home.obey(:accept(0), @year)
  }

  @settlements.put(star.name, home)
}

// No players can be farther apart than the first two, and the rest are strung out between them.
const far_players: List<Star> = [:avior, :shaula, :spica, :elnath, :electra, :maia]

expect player_stars.all(a => player_stars.all(b => light_years(a, b) <= 39))
expect light_years(:avior, :shaula) == 39

test "whatever happens too far away for its light to arrive, no star's replies change" {
  set_time_limit(120s)
  seed = each(0..6)
  var dice = random.new(u64(seed)), plain = Galaxy.new()
  plain.begin(dice.next())
  for star in far_players {
    settle(edit plain, star)
    plain.endow(star)
  }

  // The galaxies stay alike wherever light can still reach the observer by the last year.
  (observer, last_year) = (far_players[seed], plain.year + 70)
  others = far_players + [Star.sol, Star.izar, Star.markab]
  var altered = copy plain
  while plain.year <= last_year {
    for star in player_stars {
      if plain.year + light_years(star, observer) > last_year {
        act_in_secret(edit altered, star, edit dice)
      } else if far_players.has(star) {
        line = random_line(edit dice, star, others)
        expect enter(edit plain, star, line) == enter(edit altered, star, line)
      }
    }

    if plain.year % 10 == 0 or plain.year == last_year {
      expect everything_shown(edit plain, observer, Star.all)
        == everything_shown(edit altered, observer, Star.all)
    }

    pass_years(edit plain, 1)
    pass_years(edit altered, 1)
  }

  // A year later, the first secret has arrived from every star at once.
  for star in player_stars.filter(it => it != observer) {
    expect altered.observe(observer, star).portrait?.name == "Secret"
  }

  expect far_players.any(star => plain.home(star).cities > 1)
}

fn act_in_secret(edit galaxy: Galaxy, star: Star, edit dice: random.Rng) {
  if not galaxy.settlements.has(star.name) { settle(edit galaxy, star) }
  _ = enter(edit galaxy, star, random_line(edit dice, star, far_players))
  enter_all(edit galaxy, star, ["rename Secret"])
}

// These requests are generated from their type, so a new kind is tried without being listed.
test "no request of any kind tells a lonely star from one whose neighbors' light is on its way" (
  requests: List<protocol.Request>,
) {
  var lonely = settled([:sol]), crowded = settled(Star.all)
  for star in [Star.bellatrix, :vega, :achernar] {
    enter_all(edit crowded, star, ["broadcast hi", "ship sol 5 {star.good.name} for 1 grain"])
  }

  for request in requests {
    expect reply_to(edit lonely, :sol, request) == reply_to(edit crowded, :sol, request)
  }
}

// This is worked out apart from the game's own arithmetic.
fn light_years(a: Star, b: Star) -> Int {
  var years = 0
  while years * years < (a.x - b.x).pow(2) + (a.y - b.y).pow(2) { years += 1 }
  years
}

// ## Every letter and every cargo is accounted for

fn keeps_rules(before: Galaxy, after: Galaxy) -> Bool {
  var tx = saved_state.fake_tx("", Moment.epoch())
  saved_state.run_rules(before, after, edit tx)
  tx.broken_rule is none
}

// Plays for 80 years, cancels every route, and then waits until nothing is on its way.
fn finished_game(seed: Int) -> Galaxy {
  var dice = random.new(u64(seed)), galaxy = settled(players)
  for year in 0..250 {
    if year < 80 {
      for star in players { _ = enter(edit galaxy, star, random_line(edit dice, star)) }
    } else if year == 80 {
      for star in players {
        for route in galaxy.home(star).routes { galaxy.obey(star, :cancel_route(route.number)) }
      }
    }

    before = copy galaxy
    pass_years(edit galaxy, 1)
    if not keeps_rules(before, galaxy) { panic("a rule was broken in year {galaxy.year}") }
  }

  galaxy
}

fn Galaxy.entries(self, star: Star) -> List<journal.Entry> {
  @journals.page(star, 1, @journals.size(star)).map(numbered => numbered.entry)
}

test "each star receives just what was sent to it, once and on time" {
  galaxy = finished_game(each(0..4))
  for to in players {
    for from in players.filter(star => star != to) {
      var expected = List<Text>(), received = List<Text>()
      for entry in galaxy.entries(from) {
        :sent(_, left, Dispatch { to: address, content }) = entry else continue
        if address is some(star) and star != to { continue }
        half_years = light_years(from, to) * match content {
          :offer(offer) => offer.ship?.pace else 2
          :homecoming(ship, _) => ship.pace
          else => 2
        }

        expected.push("{left + (half_years + 1) / 2} {left} {content}")
      }

      for entry in galaxy.entries(to) {
        if entry is :received(letter) and letter.from == from {
          received.push("{letter.arrives()} {letter.left} {letter.content}")
        }
      }

      expect not expected.is_empty() and received.sorted() == expected.sorted()
    }
  }
}

fn amount_in(lot: Lot, good: Good) -> Int {
  if lot is :goods(quantity, kind) and kind == good { quantity } else { 0 }
}

test "every ship comes home, and each store holds just what its accepted trades brought" {
  galaxy = finished_game(each(0..4))
  expect players.any(
    star => Good.all.any(good => good != star.good and galaxy.home(star).stock.amount(good) > 0)
  )
  for star in players {
    home = galaxy.home(star)
    expect home.ships_away() == 0 and home.pending.is_empty()
    for good in Good.all.filter(foreign => foreign != star.good) {
      balance = galaxy.entries(star).sum(entry => match entry {
        :sent(_, _, Dispatch { content: :answer(offer, :accepted), .. }) =>
          amount_in(offer.gives, good) - amount_in(offer.wants, good)
        :received(Letter { content: :answer(offer, :accepted), .. }) =>
          amount_in(offer.wants, good) - amount_in(offer.gives, good)
        else => 0
      })

      spent_on_cities = 5 * home.cities * (home.cities - 1)
      expect home.stock.amount(good) == balance - spent_on_cities
    }
  }
}

test "a settlement's voyages are numbered in order, and each number comes home once" {
  galaxy = finished_game(0)
  for star in players {
    var left = List<Int?>(), returned = List<Int?>()
    for entry in galaxy.entries(star) {
      match entry {
        :sent(_, _, Dispatch { content: :offer(offer), .. }) if offer.ship is some(ship) =>
          left.push(ship.voyage)
        :received(Letter { content: :homecoming(ship, _), .. }) => returned.push(ship.voyage)
        else => {}
      }
    }

    expect left.size > 3 and left == List.filled_by(left.size, i => some(i + 1))
    expect returned.size == left.size and left.all(voyage => returned.has(voyage))
  }
}

// ## The list of ships

// A whole voyage, as two journals tell it once it's over.
data Logbook { heading: Text, left: Year, landed: Year, heard: Year, home: Year, load: Text }

fn Galaxy.received(self, star: Star) -> List<Letter> {
  @entries(star).filter_map(entry => if entry is :received(letter) { some(letter) } else { none })
}

fn Galaxy.logbooks(self, star: Star) -> List<Logbook> {
  var books = List<Logbook>()
  news = @received(star)
  for entry in @entries(star) {
    :sent(_, left, Dispatch { to: some(to), content: :offer(offer) }) = entry else continue
    ship = offer.ship else continue
    answer = news.first_where(it => it.content is :answer(same, _) and same == offer)
      else panic("no answer came")
    arrival = news.first_where(it => it.content is :homecoming(same, _) and same == ship)
      else panic("the ship never came home")
    books.push(Logbook {
      heading: "{to.title()} {offer.gives} for {offer.wants}, left {left}",
      left,
      landed: left + (light_years(star, to) * ship.pace + 1) / 2,
      heard: answer.left + light_years(star, to),
      home: arrival.arrives(),
      load: if arrival.content is :homecoming(_, some(lot)) { "{lot}" } else { "an empty hold" },
    })
  }

  books
}

fn Logbook.line(self, year: Year) -> Text? {
  if year < @left or year >= @home { return none }
  if year < @landed { return "{@heading}: outbound, due {@landed}" }
  if year < @heard { return "{@heading}: awaiting an answer" }
  "{@heading}: homebound with {@load}, due {@home}"
}

test "with hindsight, each year's list had just the ships that were away, and came true" {
  set_time_limit(120s)
  var dice = random.new(u64(each(0..6))), galaxy = settled(players)
  var lists = List<(Star, Year, List<Text>)>()
  for year in 0..300 {
    for star in players {
      if year < 150 {
        waiting = pick(edit dice, galaxy.home(star).pending.map(it => it.number) + [0])
        for line in [
          random_line(edit dice, star),
          "{pick(edit dice, ["accept", "decline", "hlep", "hlep", "hlep"])} {waiting}",
          "invent {pick(edit dice, ["ramjets", "lightsails", "shipyards", "astrogation"])}",
        ] {
          _ = enter(edit galaxy, star, line)
        }
      } else {
        for route in galaxy.home(star).routes { galaxy.obey(star, :cancel_route(route.number)) }
      }

      list = report(galaxy, star, "ships").filter(line => line != "All your ships are at home.")
      fleet = galaxy.home(star).fleet()
      expect report(galaxy, star, "status")
        .has("ships        {fleet - list.size} of {fleet} at home")
      lists.push((star, year, list))
    }

    pass_years(edit galaxy, 1)
  }

  expect players.any(star => galaxy.home(star).pace() < 6)
  for star in players {
    books = galaxy.logbooks(star)
    expect books.size > 3
    for (whose, year, list) in lists {
      if whose == star { expect list == books.filter_map(book => book.line(year)) }
    }
  }
}

// ## The store's rules refuse what the game never does

type Slip = backdate | deliver_early | skip_a_delivery | record_early | record_elsewhere | rewind

test "a change that tampers with a letter or the year isn't saved" {
  var before = settled([:sol, :bellatrix])
  enter_all(edit before, :sol, ["greet bellatrix hi"])
  pass_years(edit before, 3)
  letter = Letter { from: :sol, to: :bellatrix, left: 0, content: :greeting("Sol", "hi") }

  var after = copy before
  match each(Slip.all) {
    :backdate => after.space.post(letter)
    :deliver_early => _ = after.space.take_arrivals(4, :bellatrix)
    :skip_a_delivery => after.year += 1
    :record_early => after.journals.record(:bellatrix, :received(letter))
    :record_elsewhere => after.journals.record(:sol, :received(Letter { ..letter, left: -1 }))
    :rewind => after.year -= 1
  }

  expect not keeps_rules(before, after)
}

test "a change that gives a settlement a second key, or moves or drops a key, isn't saved" {
  before = settled([:sol, :bellatrix])
  sols_key = sha256.sha256("sol")
  var after = copy before
  match each("second", "move", "drop") {
    "second" => after.owners.insert(sha256.sha256("thief"), :sol)
    "move" => after.owners.put(sols_key, :bellatrix)
    else => after.owners.remove(sols_key)
  }

  expect before.star_for_key(sols_key) == :sol
  expect not keeps_rules(before, after)
}
