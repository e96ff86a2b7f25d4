// Trade routes. They're given their own settlement and what its telescope shows, and can see
// nothing else.
import ./goods { Good }
import ./instructions
import ./offers { Lot, Quantity }
import ./settlement { Settlement }
import ./sky { Sighting }
import ./stars { Star }

pub data Goods { quantity: Quantity, good: Good }

pub fn Goods.lot(self) -> Lot { :goods(@quantity, @good) }

// What the owner typed. With no star, it's an `any` route.
pub data Terms { to: Star?, gives: Goods, wants: Goods, keep: Quantity?, until: Quantity? }
  where gives.good != wants.good

pub data Route { number: Int, terms: Terms }

// The first reason that a route can't send a ship, or else where it would send one.
pub type Outlook = has_enough | no_buyer | no_cargo | no_ship | ready(buyer: Star)

pub fn Route.outlook(self, home: Settlement, sightings: [Sighting]) -> Outlook {
  Terms { gives, wants, keep, until, .. } = @terms
  if until is some(enough) and home.stock.amount(wants.good) >= enough { return :has_enough }
  buyer = @nearest_buyer(home.star, sightings) else return :no_buyer
  if home.stock.amount(gives.good) - gives.quantity < (keep else 0) { return :no_cargo }
  if home.ships_away >= home.fleet() { return :no_ship }
  :ready(buyer)
}

// A survey is in order of distance, but its ties aren't all alphabetical.
fn Route.nearest_buyer(self, from: Star, sightings: [Sighting]) -> Star? {
  buyers = sightings.filter_map(seen => if @is_buyer(from, seen) { some(seen.star) } else { none })
  buyers.min_by(star => (stars.distance(from, star), star.name))
}

fn Route.is_buyer(self, from: Star, seen: Sighting) -> Bool {
  if seen.star == from or (@terms.to is some(named) and named != seen.star) { return false }
  portrait = seen.portrait else return false
  instructions.would_buy(portrait.instructions, from, @terms.gives.lot(), @terms.wants.lot())
}
