// One settlement. Nothing here can see the rest of the galaxy. It obeys commands, receives letters
// and begins each year, and its parts have the details of each subject.
part fleet, standing, steward, trading

import server/store
import ./goods { Effect, Good, Invention, Stock }
import ./instructions { Instruction, decide }
import ./letters { Content, Dispatch, Letter, cargo_in }
import ./offers { Lot, Offer, Verdict, offer_years }
import ./refusal { Refusal }
import ./routes { Route, RouteTerms }
import ./sky { Sighting }
import ./stars { Star, Year }
import ./voyages { Departure, Pace, Ship, Voyage, VoyageNumber }
import ./words { Name, Words }

const founding_stock = 30
const transmissions_per_year = 5
const years_between_broadcasts = 5  // Each one is copied into every journal, for good.
const max_instructions = 20
const max_routes = 10

pub type Settlement {
  pub readonly star: Star,
  pub readonly name: Name,
  pub readonly cities: Size = 1,
  pub readonly stock: Stock = Stock {},
  pub readonly inventions: List<Invention> = [],
  pub readonly instructions: List<Instruction> = [],
  pub readonly pending: List<Pending> = [],
  pub readonly voyages: List<Voyage> = [],  // In the order that they left.
  pub readonly unlisted_ships: Size = 0,    // Those still away that left before voyages were kept.
  pub readonly autobuilds: Bool = false,
  pub readonly routes: List<Route> = [],
  routes_made: Size = 0,
  last_voyage: VoyageNumber = 0,
  transmissions: Size = 0,   // So far this year.
  broadcast_wait: Size = 0,  // In years.
}

// These are the fields' saved names. The earliest programs only counted the ships that were away.
pub Settlement is store.Row {
  unlisted_ships as "ships_away"
  voyages as "trips"
}

pub fn Settlement.new(star: Star, name: Name) -> Settlement {
  var stock = Stock {}
  stock.adjust(star.good, founding_stock)
  Settlement { star, name, stock }
}

// What a telescope shows of a settlement. Its instructions are on show, so that traders can aim
// their ships by them.
pub data Portrait {
  name: Name,
  cities: Size,
  inventions: List<Invention>,
  instructions: List<Instruction>,
}

pub fn Portrait.score(self) -> Int { 10 * @cities + 5 * @inventions.size }

pub fn Settlement.portrait(self) -> Portrait {
  Portrait { name: @name, cities: @cities, inventions: @inventions, instructions: @instructions }
}

// What an owner can have a settlement do.
pub type Command =
  | invent(Invention)
  | build
  | autobuild(is_on: Bool)
  | rename(Name)
  | greet(to: Star?, words: Words)
  | offer(to: Star, gives: Invention, wants: Invention)
  | ship(to: Star, gives: Lot, wants: Lot)
  | accept(number: Int)
  | decline(number: Int)
  | instruct(Instruction)
  | cancel_instruction(number: Int)
  | route(RouteTerms)
  | cancel_route(number: Int)

// Returns what to send.
pub fn Settlement.obey(edit self, command: Command, year: Year) -> List<Dispatch> {
  claim if fails { identical(self, old self) }

  // It's refused only with cause.
  claim if fails refusal { (old self).has_cause(command, refusal) }

  // Each of these changes just as the command calls for, and is otherwise left alone.
  claim if succeeds { @limit_counts_reflect(old self, command) }
  claim if succeeds { @instructions_reflect(old self, command) }
  claim if succeeds { @routes_and_autobuild_reflect(old self, command) }
  claim if succeeds { @voyages_reflect(old self, command, year) }

  // Goods are spent only on inventions and cities, and no command makes any.
  claim if succeeds and command is not :invent(_) | :build { @balances(old self, result) }
  claim if succeeds and command is :invent(_) | :build {
    result.is_empty() and every good: Good { @holds(good) <= (old self).holds(good) }
  }

  // A broadcast is copied to every star, so it mustn't carry anything.
  claim if succeeds {
    every dispatch in result {
      dispatch.to is not none or dispatch.content is :greeting(_, _)
    }
  }

  // What's sent is what the owner asked for, to the star that they named.
  claim if succeeds {
    match command {
      :greet(to, words) => identical(result, [Dispatch { to, content: :greeting(@name, words) }])
      :offer(to, gives, wants) => is_offer(result, to, :invention(gives), :invention(wants), none)
      :ship(to, gives, wants) =>
        is_offer(result, to, gives, wants, Ship { pace: @pace(), voyage: @last_voyage })
      :accept(_) | :decline(_) => true
      else => result.is_empty()
    }
  }

  // An offer is answered by hand only as its owner says.
  claim before Settlement.answer(home, at, verdict) {
    at < home.pending.size and match command {
      :accept(number) => verdict is :accepted and home.pending[at].number == number
      :decline(number) => verdict is :declined and home.pending[at].number == number
      else => false
    }
  }

  match command {
    :invent(invention) => @invent(invention)
    :build => @build()
    :autobuild(is_on) => @autobuilds = is_on
    :rename(name) => @name = name
    :greet(to, words) => return [@transmit(to, :greeting(@name, words))]
    :offer(to, gives, wants) => return [@beam_offer(to, gives, wants)]
    :ship(to, gives, wants) => return [@launch(to, gives, wants, year)]
    :accept(number) => return @answer_by_hand(number, :accepted)
    :decline(number) => return @answer_by_hand(number, :declined)
    :instruct(instruction) => @add_instruction(instruction)
    :cancel_instruction(number) => @cancel_instruction(number)
    :route(terms) => @add_route(terms)
    :cancel_route(number) => @cancel_route(number)
  }

  []
}

// Whether `refusal` is true of this settlement, and is a reason that NOTES.md gives for refusing
// `command`. The numbers are from there too, so that a slip in a constant can't excuse itself.
pub spec fn Settlement.has_cause(self, command: Command, refusal: Refusal) -> Bool {
  match (command, refusal) {
    (:invent(wanted), :already_known(named)) => named == wanted and @inventions.has(wanted)
    (:invent(wanted), :foreign_invention(named)) => named == wanted and wanted.good != @star.good
    (:invent(wanted), :short_of(good, needed)) =>
      good == wanted.good and needed == wanted.cost and @stock.amount(good) < needed
    (:build, :short_of(good, needed)) => needed == 10 * @cities and @stock.amount(good) < needed
    (:greet(to, _), :own_star) => to == @star
    (:offer(to, _, _) | :ship(to, _, _), :own_star) => to == @star
    (:greet(_, _) | :offer(_, _, _), :transmitter_spent) => @transmissions >= 5
    (:greet(none, _), :broadcast_too_soon(years)) => years == @broadcast_wait and years > 0
    (:offer(_, gives, _), :cannot_pay(lot)) => lot == :invention(gives) and @lacks(lot)
    (:ship(_, gives, _), :cannot_pay(lot)) => lot == gives and @lacks(lot)
    (:ship(_, _, _), :no_ship) =>
      @ships_away() >= 3 + 2 * @inventions.count(it => it.effect is :fleet)
    (:accept(number) | :decline(number), :no_such_offer) => every waiting in @pending {
      waiting.number != number
    }
    (:accept(number), :cannot_pay(lot)) => @lacks(lot)
      and any waiting in @pending { waiting.number == number and waiting.offer.wants == lot }
    (:instruct(_), :too_many_instructions) => @instructions.size >= 20
    (:cancel_instruction(number), :no_such_instruction) => number < 1 or number > @instructions.size
    (:route(terms), :own_star) => terms.to == @star
    (:route(_), :too_many_routes) => @routes.size >= 10
    (:cancel_route(number), :no_such_route) => every route in @routes { route.number != number }
    else => false
  }
}

spec fn Settlement.lacks(self, lot: Lot) -> Bool {
  match lot {
    :invention(invention) => not @inventions.has(invention)
    :goods(quantity, good) => @stock.amount(good) < quantity
  }
}

// Only what NOTES.md counts is counted toward the limits on messages, broadcasts and ships.
spec fn Settlement.limit_counts_reflect(self, was: Settlement, command: Command) -> Bool {
  transmitted = if command is :greet(_, _) | :offer(_, _, _) { 1 } else { 0 }
  launched = if command is :ship(_, _, _) { 1 } else { 0 }
  @transmissions == was.transmissions + transmitted
    and @ships_away() == was.ships_away() + launched
    and @last_voyage == was.last_voyage + launched
    and @broadcast_wait == if command is :greet(none, _) { 5 } else { was.broadcast_wait }
}

spec fn is_offer(outgoing: [Dispatch], to: Star, gives: Lot, wants: Lot, ship: Ship?) -> Bool {
  outgoing is [sent]
    and sent.to == to
    and sent.content is :offer(offer)
    and offer.gives == gives
    and offer.wants == wants
    and offer.ship == ship
}

// `number` is the letter's entry in the journal.
pub fn Settlement.receive(edit self, number: Int, letter: Letter) {
  // All that a ship brings is kept, and no other letter adds any goods.
  claim every good: Good {
    @holds(good) == (old self).holds(good) + letter.content.cargo(good)
  }

  // A ship that comes home frees its place in the fleet, and no letter counts toward a limit.
  claim @ships_away()
    == (old self).ships_away() - if letter.content is :homecoming(_, _) { 1 } else { 0 }
  claim @transmissions == old @transmissions and @broadcast_wait == old @broadcast_wait

  // Only an answer or a homecoming changes the list of ships, and only for its own ship.
  claim if letter.content is :homecoming(ship, _) {
    @has_ended_voyage(old self, ship.voyage)
  } else {
    @unlisted_ships == old @unlisted_ships
      and @voyages.size == old @voyages.size
      and every at, voyage in old @voyages { @voyages[at].has_noted(voyage, letter) }
  }

  // No letter but its own ship's homecoming changes a route.
  claim @last_voyage == old @last_voyage and @routes.size == old @routes.size
  claim every at, route in old @routes {
    if letter.content is :homecoming(ship, _)
        and route.away is some(left)
        and ship.voyage == left.voyage {
      identical(@routes[at], Route { ..route, away: none, unsold: @routes[at].unsold })
    } else {
      identical(@routes[at], route)
    }
  }

  // An offer joins the end of the queue, under its sender's name and on its sender's terms.
  claim identical(@instructions, old @instructions)
  claim if letter.content is :offer(offer) {
    @pending.last() is some(waiting)
      and identical(@pending, old @pending + [waiting])
      and waiting.number == number
      and waiting.from == letter.from
      and waiting.lapses == letter.due() + offer_years
      and identical(waiting.offer, offer)
  } else {
    identical(@pending, old @pending)
  }

  match letter.content {
    :greeting(_, _) => {}
    :offer(offer) => @pending.push(Pending {
      number,
      from: letter.from,
      lapses: letter.arrives() + offer_years,
      offer,
    })
    :answer(offer, verdict) => {
      if verdict is :accepted and offer.wants is :invention(_) { @gain(offer.wants) }
      for edit voyage in @voyages { voyage.note_answer(letter) }
    }
    :homecoming(ship, load) => {
      @end_voyage(ship.voyage)
      if load is some(lot) { @gain(lot) }
      for edit route in @routes { route.note_homecoming(ship.voyage, load, letter.arrives()) }
    }
  }
}

// Call this after the year's letters have been received. Returns what to send.
pub fn Settlement.begin_year(edit self, year: Year) -> List<Dispatch> {
  // The offers are judged with this settlement's own instructions and inventions, and it keeps the
  // outcome.
  claim before Settlement.answer_waiting_offers(home, _) {
    identical(home, Settlement {
      ..old self,
      stock: home.stock,
      transmissions: 0,
      broadcast_wait: home.broadcast_wait,
    })
  }

  claim last Settlement.answer_waiting_offers(home, year) returned sent
    and identical(home, self)
    and identical(sent, result)
  claim identical(@instructions, old @instructions) and keeps_to(@instructions, result)

  // Each year brings a fresh transmitter, and the next broadcast a year nearer.
  claim @transmissions == 0 and @broadcast_wait == max(old @broadcast_wait - 1, 0)
  claim identical(@voyages, old @voyages) and @unlisted_ships == old @unlisted_ships
  claim @cities == old @cities and @last_voyage == old @last_voyage
  claim identical(@routes, old @routes) and @autobuilds == old @autobuilds

  // Apart from the harvest, goods are neither made nor lost.
  claim every good: Good {
    (old self).could_harvest(good, @holds(good) + cargo_in(result, good) - (old self).holds(good))
  }

  @transmissions = 0
  if @broadcast_wait > 0 { @broadcast_wait -= 1 }
  @harvest()
  @answer_waiting_offers(year)
}

fn Settlement.transmit(edit self, to: Star?, content: Content) -> Dispatch {
  if to == @star { fail Refusal.own_star }
  if @transmissions >= transmissions_per_year { fail Refusal.transmitter_spent }
  if to is none {
    if @broadcast_wait > 0 { fail Refusal.broadcast_too_soon(@broadcast_wait) }
    @broadcast_wait = years_between_broadcasts
  }

  @transmissions += 1
  Dispatch { to, content }
}

// ## Growing

fn Settlement.level(self, effect: Effect) -> Size {
  @inventions.count(invention => invention.effect == effect)
}

pub fn Settlement.yearly_harvest(self) -> Size { @cities * (2 + @level(:harvest)) }

// The harvest stops at this much. Goods that come by ship are never turned away.
pub fn Settlement.storage(self) -> Size { 200 * (@cities + @level(:storage)) }

// The next city takes this much of every good.
pub fn Settlement.city_cost(self) -> Size { 10 * @cities }

fn Settlement.harvest(edit self) {
  room = @storage() - @stock.amount(@star.good)
  if room > 0 { @stock.adjust(@star.good, min(@yearly_harvest(), room)) }
}

fn Settlement.check_stock(self, good: Good, needed: Size) {
  if @stock.amount(good) < needed { fail Refusal.short_of(good, needed) }
}

fn Settlement.invent(edit self, invention: Invention) {
  if @inventions.has(invention) { fail Refusal.already_known(invention) }
  if invention.good != @star.good { fail Refusal.foreign_invention(invention) }
  @check_stock(invention.good, invention.cost)
  @stock.adjust(invention.good, -invention.cost)
  @inventions.push(invention)
}

fn Settlement.build(edit self) {
  cost = @city_cost()
  for good in Good.all { @check_stock(good, cost) }
  for good in Good.all { @stock.adjust(good, -cost) }
  @cities += 1
}

// ## The fortunes of an old colony

pub fn Settlement.flourish(edit self) { @cities += 1 }

pub fn Settlement.collapse(edit self) {
  @cities = 1
  @inventions.clear()
}
