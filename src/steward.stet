// What a settlement does each year in its owner's place, by the same code as their commands.
part of settlement

pub fn Settlement.autobuild(edit self) {
  if @autobuilds {
    @build() catch _ {}  // It can't afford a city this year.
  }
}

// ## Routes

fn Settlement.add_route(edit self, terms: Terms) {
  if terms.to == @star { fail Refusal.own_star }
  if @routes.size >= max_routes { fail Refusal.too_many_routes }
  @routes_made += 1
  @routes.push(Route { number: @routes_made, terms })
}

fn Settlement.cancel_route(edit self, number: Int) {
  at = @routes.find_where(route => route.number == number) else fail Refusal.no_such_route
  _ = @routes.remove(at)
}
