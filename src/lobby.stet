// How a newcomer gets a settlement.
import server/rules
import ./galaxy { database }
import ./stars { Star }
import ./words { Name }

// Returns none if no star is free. The star is drawn at random, because a choice could be used to
// probe a distant star, and a fixed order would tell how many have joined.
pub fn join(name: Name) -> Star? {
  database.change(rules.no_caller(), (state, _) => {
    free = state.free_stars()
    if free.is_empty() { return none }
    star = free[Random.below(free.size)]
    state.found(star, name)
    some(star)
  })
}
