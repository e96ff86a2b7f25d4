// What a settlement does each year in its owner's place, by giving the commands that they would.
part of settlement

pub fn Settlement.autobuild(edit self, year: Year) {
  spec cost = 10 * old @cities

  // It builds one city just if it's on and can afford to, at the usual cost, and does nothing else.
  claim if old @autobuilds and every good: Good { (old @stock).amount(good) >= cost } {
    @cities == old @cities + 1
      and identical(self, Settlement { ..old self, cities: @cities, stock: @stock })
      and every good: Good { @stock.amount(good) == (old @stock).amount(good) - cost }
  } else {
    identical(self, old self)
  }

  claim never uses Settlement.build except [Settlement.obey]

  if @autobuilds {
    _ = @obey(:build, year) catch _ {}  // It can't afford a city this year.
  }
}

// ## Routes

fn Settlement.add_route(edit self, terms: RouteTerms) {
  if terms.to == @star { fail Refusal.own_star }
  if @routes.size >= max_routes { fail Refusal.too_many_routes }
  @routes_made += 1
  @routes.push(Route { number: @routes_made, terms })
}

fn Settlement.cancel_route(edit self, number: Int) {
  at = @routes.find_where(route => route.number == number) else fail Refusal.no_such_route
  _ = @routes.remove(at)
}

// Only its own commands add or remove a route or switch autobuild, and no number is used again.
spec fn Settlement.routes_and_autobuild_reflect(self, was: Settlement, command: Command) -> Bool {
  @autobuilds == (if command is :autobuild(is_on) { is_on } else { was.autobuilds })
    and @routes_made == was.routes_made + (if command is :route(_) { 1 } else { 0 })
    and match command {
      :route(terms) => identical(@routes, was.routes + [Route { number: @routes_made, terms }])
      :cancel_route(number) => any at, route in was.routes {
        route.number == number and identical(@routes, was.routes[..at] + was.routes[at + 1..])
      }
      else => identical(@routes, was.routes)
    }
}

// Tries the routes in number order, each with what the earlier ones left. Returns what to send.
pub fn Settlement.run_routes(edit self, year: Year, sightings: [Sighting]) -> List<Dispatch> {
  claim before Settlement.run_route(_, _, now, seen) { now == year and identical(seen, sightings) }
  claim Settlement.run_route.calls.size == @routes.size
  claim before Settlement.run_route(_, at, _, _) { at == Settlement.run_route.calls.size }
  claim identical(result, Settlement.run_route.calls.flat_map(call => call.result else []))
  claim @has_only_shipped(old self, result)

  var outgoing = List<Dispatch>()
  for at in 0..@routes.size {
    invariant @has_only_shipped(old self, outgoing)

    outgoing.append(@run_route(at, year, sightings))
  }

  outgoing
}

// Goods have only moved from the stores to ships, and a route that had a ship away still has.
spec fn Settlement.has_only_shipped(self, was: Settlement, outgoing: [Dispatch]) -> Bool {
  identical(self, Settlement {
    ..was,
    stock: @stock,
    voyages: @voyages,
    last_voyage: @last_voyage,
    routes: @routes,
  })
    and @ships_away() == was.ships_away() + outgoing.size
    and @balances(was, outgoing)
    and (every dispatch in outgoing { dispatch.content is :offer(_) })
    and @routes.size == was.routes.size
    and every at, route in was.routes {
      identical(@routes[at], Route { ..route, away: route.away else @routes[at].away })
    }
}

fn Settlement.run_route(edit self, at: Size, year: Year, sightings: [Sighting]) -> List<Dispatch> {
  require at < @routes.size
  spec route = (old @routes)[at]

  claim @has_only_shipped(old self, result)
  claim every other, was in old @routes { other == at or identical(@routes[other], was) }

  // Unless something holds it back, one ship leaves on the route's terms, and the route notes
  // which.
  claim if route.can_load(old self) and route.sees_a_buyer(@star, year, sightings) {
    @routes[at].away is some(left)
      and route.is_nearest_buyer(@star, year, sightings, left.to)
      and left.year == year
      and left.voyage == old @last_voyage + 1
      and is_offer(result, left.to, route.terms.gives.lot(), route.terms.wants.lot(), Ship {
        pace: @pace(),
        voyage: left.voyage,
      })
  } else {
    result.is_empty() and identical(self, old self)
  }

  // Its owner never finds that it took a good that it doesn't sell, or what they were keeping.
  claim every good: Good {
    if @stock.amount(good) != (old @stock).amount(good) {
      good == route.terms.gives.good and @stock.amount(good) >= (route.terms.keep else 0)
    }
  }

  // Apart from its own note, all that it does is what a command does.
  claim before Settlement.obey(home, command, now) {
    identical(home, old self) and now == year and command is :ship(_, _, _)
  }

  claim result.is_empty()
    or (last Settlement.obey(home, _, _) returned sent
      and identical(sent, result)
      and identical(self, Settlement { ..home, routes: @routes }))

  :ready(to) = @routes[at].outlook(self, year, sightings) else return []
  terms = @routes[at].terms
  outgoing = @obey(:ship(to, terms.gives.lot(), terms.wants.lot()), year) catch _ {
    panic("a route is only ready if its ship can leave")
  }

  @routes[at].away = Departure { to, year, voyage: @last_voyage }
  outgoing
}
