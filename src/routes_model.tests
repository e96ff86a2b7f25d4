// A model of routes and autobuild, as README.md gives them: an owner who does it all by hand.
import random
import ./galaxy { Galaxy }
import ./goods { Good }
import ./helpers { enter, enter_all, pass_years, pick, report, settle }
import ./letters { Dispatch, Letter }
import ./stars { Star, Year }

type Plan {
  number: Int,
  place: Text,  // A star's title, or "any".
  cargo: (Int, Good),
  price: (Int, Good),
  keep: Int?,
  until: Int?,
  errands: List<Errand> = [],
}

// The owner's own note of a ship that they sent for a plan.
type Errand { to: Star, left: Year, voyage: Int?, home: Year? = none, is_sold: Bool = false }

type Owner { star: Star, builds: Bool = false, plans: List<Plan> = [], plans_made: Int = 0 }

fn Plan.typed(self) -> Text {
  "{@place} {@cargo.0} {@cargo.1.name} for {@price.0} {@price.1.name}"
    + (@keep.map(amount => " keep {amount}") else "")
    + (@until.map(amount => " until {amount}") else "")
}

fn Plan.could_sell(self, galaxy: Galaxy, from: Star, to: Star) -> Bool {
  if to == from or (@place != "any" and @place != to.title()) { return false }
  for errand in @errands {
    if errand.to == to
        and not errand.is_sold
        and errand.home is some(year)
        and galaxy.year - year < 50 {
      return false
    }
  }

  seen = galaxy.observe(from, to).portrait else return false
  answers = seen.instructions
    .filter(rule => (rule.from else from) == from)
    .filter_map(rule => match rule.action {
      :decline => some(false)
      :accept(:lot(:goods(least, got)), :lot(:goods(most, paid)), _)
        if (got, paid) == (@cargo.1, @price.1) and @price.0 * least <= @cargo.0 * most => some(true)
      else => none
    })

  answers.first() == true
}

// Returns what `routes` should say, and where to ship if that's "ready".
fn Plan.consider(self, galaxy: Galaxy, star: Star) -> (Text, Star?) {
  home = galaxy.home(star)
  if @errands.last() is some(errand) and errand.home is none {
    return ("left for {errand.to.title()} in year {errand.left}", none)
  }

  if @until is some(until) and home.stock.amount(@price.1) >= until { return ("has enough", none) }
  buyers = Star.all
    .filter(other => @could_sell(galaxy, star, other))
    .sorted_by(other => other.title())
    .sorted_by(other => stars.distance(star, other))
  if buyers.is_empty() { return ("sees no buyer", none) }
  if home.stock.amount(@cargo.1) < @cargo.0 + (@keep else 0) { return ("waits for cargo", none) }
  if home.ships_away() == home.fleet() { return ("waits for a ship", none) }
  ("ready", buyers[0])
}

// Reads the journal's entries from `first` on.
fn Errand.read_news(edit self, galaxy: Galaxy, star: Star, first: Int) {
  for numbered in galaxy.journals.page(star, first, galaxy.journals.size(star)) {
    :received(Letter { content, .. }) = numbered.entry else continue
    if content is :answer(offer, :accepted) and offer.ship?.voyage == @voyage { @is_sold = true }
    if content is :homecoming(ship, _) and ship.voyage == @voyage { @home = galaxy.year }
  }
}

// This comes before anything else that the owner does in a year.
fn Owner.do_chores(edit self, edit galaxy: Galaxy, first_news: Int) {
  star = @star
  if @builds { _ = enter(edit galaxy, star, "build") }
  for edit plan in @plans {
    for edit errand in plan.errands { errand.read_news(galaxy, star, first_news) }
    to = plan.consider(galaxy, star).1 else continue
    terms = Plan { ..plan, place: to.name, keep: none, until: none }.typed()
    enter_all(edit galaxy, star, ["ship {terms}"])
    latest = galaxy.journals.page(star, galaxy.journals.size(star), 1)[0].entry
    :sent(_, _, Dispatch { content: :offer(offer), .. }) = latest else panic("no ship left")
    plan.errands.push(Errand { to, left: galaxy.year, voyage: offer.ship?.voyage })
  }
}

// Sol, an old colony, is as far from Bellatrix as Electra is.
const players: List<Star> = [:bellatrix, :electra, :naos, :dubhe, :saiph, :izar]

fn maybe(edit dice: random.Rng, most: Int) -> Int? {
  if dice.chance(0.5) { dice.between(1, most) } else { none }
}

// Routes and autobuild are only typed in `real`, and every other line in both galaxies.
fn Owner.type_something(edit self, edit real: Galaxy, edit by_hand: Galaxy, edit dice: random.Rng) {
  own = @star.good
  other = pick(edit dice, (players + [Star.sol]).filter(star => star.good != own))
  (few, some_more) = (dice.between(5, 15), dice.between(5, 20))
  match dice.below(10) {
    0 => {
      @builds = dice.chance(0.7)
      enter_all(edit real, @star, ["autobuild {if @builds { "on" } else { "off" }}"])
    }
    1 | 2 if @plans.size < 10 => {
      @plans_made += 1
      (sold, bought) = if dice.chance(0.8) { (own, other.good) } else { (other.good, own) }
      plan = Plan {
        number: @plans_made,
        place: if dice.chance(0.6) { "any" } else { other.title() },
        cargo: (some_more, sold),
        price: (few, bought),
        keep: maybe(edit dice, 40),
        until: maybe(edit dice, 40),
      }

      enter_all(edit real, @star, ["route {plan.typed()}"])
      @plans.push(plan)
    }
    3 if not @plans.is_empty() => {
      plan = @plans.remove(dice.below(@plans.size))
      enter_all(edit real, @star, ["route cancel {plan.number}"])
    }
    else => {
      offer = pick(edit dice, real.home(@star).pending.map(it => it.number) + [0])
      line = pick(edit dice, [
        "standing accept {few} {other.good.name} for {some_more} {own.name}",
        "standing accept 1 {other.good.name} for 2 {own.name} keep {dice.between(1, 200)}",
        "standing decline from {other.name}",
        "standing cancel {dice.between(1, 3)}",
        "ship {other.name} {some_more} {own.name} for {few} {other.good.name}",
        "invent {pick(edit dice, ["astrogation", "lightsails", "ramjets"])}",
        "accept {offer}",
        "decline {offer}",
      ])
      expect enter(edit real, @star, line) == enter(edit by_hand, @star, line)
    }
  }
}

test "routes and autobuild do just what an owner would by hand, and nobody else can tell" {
  set_time_limit(120s)
  var dice = random.new(u64(each(0..6))), real = Galaxy.new(), said = Set<Text>()
  real.begin(dice.next())
  for star in players { settle(edit real, star) }
  var by_hand = copy real, owners = players.map(star => Owner { star })
  for _ in 0..200 {
    first_news = players.map(star => by_hand.journals.size(star) + 1)
    pass_years(edit real, 1)
    pass_years(edit by_hand, 1)
    for at, star in players {
      edit owner = owners[at]
      owner.do_chores(edit by_hand, first_news[at])
      if dice.chance(0.5) { owner.type_something(edit real, edit by_hand, edit dice) }

      listed = report(real, star, "routes")
      expect listed.size == max(owner.plans.size, 1)
      for row, plan in owner.plans {
        ending = plan.consider(by_hand, star).0
        expect listed[row] == "{plan.number}. {plan.typed()}: {ending}"
        said.add(if ending.starts_with("left") { "left" } else { ending })
      }

      row: List<Text> = if owner.builds { ["autobuild    on"] } else { [] }
      expect report(real, star, "status") == report(by_hand, star, "status") + row
      other = pick(edit dice, players).name
      for line in ["journal {first_news[at]}", "offers", "telescope {other}", "chart {other}"] {
        expect report(real, star, line) == report(by_hand, star, line)
      }
    }
  }

  expect said.size == 6 and players.any(star => real.home(star).cities > 1)
}
