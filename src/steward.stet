// What a settlement does each year in its owner's place, by the same code as their commands.
part of settlement

pub fn Settlement.autobuild(edit self) {
  if @autobuilds {
    @build() catch _ {}  // It can't afford a city this year.
  }
}

// ## Routes

fn Settlement.add_route(edit self, terms: Terms) {
  if terms.to == @star { fail Refusal.own_star }
  if @routes.size >= max_routes { fail Refusal.too_many_routes }
  @routes_made += 1
  @routes.push(Route { number: @routes_made, terms })
}

fn Settlement.cancel_route(edit self, number: Int) {
  at = @routes.find_where(route => route.number == number) else fail Refusal.no_such_route
  _ = @routes.remove(at)
}

// Tries the routes in number order, each with what the earlier ones left. Returns what to send.
pub fn Settlement.run_routes(edit self, year: Year, sightings: [Sighting]) -> List<Dispatch> {
  var outgoing = List<Dispatch>()
  for at in 0..@routes.size {
    if @run_route(at, year, sightings) is some(ship) { outgoing.push(ship) }
  }

  outgoing
}

fn Settlement.run_route(edit self, at: Size, year: Year, sightings: [Sighting]) -> Dispatch? {
  require at < @routes.size

  :ready(to) = @routes[at].outlook(self, year, sightings) else return none
  terms = @routes[at].terms
  ship = @launch(to, terms.gives.lot(), terms.wants.lot()) catch _ {
    panic("a route is only ready if its ship can leave")
  }

  @routes[at].away = Departure { to, year, voyage: @last_voyage }
  ship
}
