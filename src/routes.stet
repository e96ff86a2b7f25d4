// Trade routes. They're given their own settlement and what its telescope shows, and can see
// nothing else.
import ./goods { Good }
import ./instructions
import ./offers { Lot, Quantity }
import ./settlement { Settlement }
import ./sky { Sighting }
import ./stars { Star, Year }
import ./voyages { Departure, VoyageNumber }

const years_shunned = 50  // How long a route avoids a star, once a ship is home unsold from it.

pub data Goods { quantity: Quantity, good: Good }

pub fn Goods.lot(self) -> Lot { :goods(@quantity, @good) }

// What the owner typed. With no star, it's an `any` route.
pub data RouteTerms { to: Star?, gives: Goods, wants: Goods, keep: Quantity?, until: Quantity? }
  where gives.good != wants.good

pub data Route {
  number: Int,
  terms: RouteTerms,
  away: Departure? = none,
  unsold: Map<Star, Year> = Map(),  // When its ship last came home unsold from each star.
}

// Call this for each ship that comes home, whether or not it's this route's.
pub fn Route.note_homecoming(edit self, voyage: VoyageNumber?, load: Lot?, year: Year) {
  // Only its own ship frees a route, and only one that brings its cargo back counts as unsold.
  claim if old @away is some(left) and voyage == left.voyage {
    identical(self, Route { ..old self, away: none, unsold: @unsold }) and every star: Star {
      is_unsold = star == left.to and load == @terms.gives.lot()
      @unsold.get(star) == if is_unsold { some(year) } else { (old @unsold).get(star) }
    }
  } else {
    identical(self, old self)
  }

  departure = @away else return
  if voyage != departure.voyage { return }
  if load == @terms.gives.lot() { @unsold[departure.to] = year }
  @away = none
}

// The first reason that a route can't send a ship, or else where it would send one.
pub type Outlook = away(Departure) | has_enough | no_buyer | no_cargo | no_ship | ready(buyer: Star)

pub fn Route.outlook(self, home: Settlement, year: Year, sightings: [Sighting]) -> Outlook {
  claim (result is :ready(_)) == (@can_load(home) and @sees_a_buyer(home.star, year, sightings))
  claim if result is :ready(to) { @is_nearest_buyer(home.star, year, sightings, to) }

  if @away is some(departure) { return :away(departure) }
  RouteTerms { gives, wants, keep, until, .. } = @terms
  if until is some(enough) and home.stock.amount(wants.good) >= enough { return :has_enough }
  buyer = @nearest_buyer(home.star, year, sightings) else return :no_buyer
  if home.stock.amount(gives.good) - gives.quantity < (keep else 0) { return :no_cargo }
  if home.ships_away() >= home.fleet() { return :no_ship }
  :ready(buyer)
}

// A survey is in order of distance, but its ties aren't all alphabetical.
fn Route.nearest_buyer(self, from: Star, year: Year, sightings: [Sighting]) -> Star? {
  claim (result is not none) == @sees_a_buyer(from, year, sightings)
  claim if result is some(to) { @is_nearest_buyer(from, year, sightings, to) }

  buyers =
    sightings.filter_map(seen => if @is_buyer(from, year, seen) { some(seen.star) } else { none })
  buyers.min_by(star => (stars.distance(from, star), star.name))
}

fn Route.is_buyer(self, from: Star, year: Year, seen: Sighting) -> Bool {
  claim result == @could_sell_to(from, year, seen)

  if seen.star == from or (@terms.to is some(named) and named != seen.star) { return false }
  if @unsold.get(seen.star) is some(then) and year < then + years_shunned { return false }
  portrait = seen.portrait else return false
  instructions.would_buy(portrait.instructions, from, @terms.gives.lot(), @terms.wants.lot())
}

// ## What a route means, for the claims

pub spec fn Route.can_load(self, home: Settlement) -> Bool {
  @away is none
    and (if @terms.until is some(until) { home.stock.amount(@terms.wants.good) < until })
    and home.stock.amount(@terms.gives.good) >= @terms.gives.quantity + (@terms.keep else 0)
    and home.ships_away() < 3 + 2 * home.inventions.count(it => it.effect is :fleet)
}

pub spec fn Route.sees_a_buyer(self, from: Star, year: Year, sightings: [Sighting]) -> Bool {
  any seen in sightings { @could_sell_to(from, year, seen) }
}

pub spec fn Route.is_nearest_buyer(
  self,
  from: Star,
  year: Year,
  sightings: [Sighting],
  to: Star,
) -> Bool {
  (any seen in sightings { seen.star == to and @could_sell_to(from, year, seen) })
    and every seen in sightings {
      if @could_sell_to(from, year, seen) {
        stars.distance(from, to) <= stars.distance(from, seen.star)
      }
    }
}

spec fn Route.could_sell_to(self, from: Star, year: Year, seen: Sighting) -> Bool {
  seen.star != from
    and (@terms.to is none or @terms.to == seen.star)
    and (if @unsold.get(seen.star) is some(then) { year >= then + 50 })
    and seen.portrait is some(portrait)
    and instructions.would_buy_spec(
      portrait.instructions,
      from,
      @terms.gives.lot(),
      @terms.wants.lot(),
    )
}
