// One settlement's year. It's given the letters and the light that reach its star, and can see
// nothing else of the galaxy.
import ./goods { Good }
import ./government { Government }
import ./letters { Dispatch, Letter, cargo_in }
import ./settlement { Settlement }
import ./sky { Sighting }
import ./stars { Year }

pub data Turn { home: Settlement, government: Government?, outgoing: List<Dispatch> }

// The arrivals are numbered as they will be in the journal, which has `journal_size` entries so
// far.
pub fn live(
  take home: Settlement,
  take government: Government?,
  year: Year,
  journal_size: Int,
  arrivals: [Letter],
  sightings: [Sighting],
) -> Turn {
  // While a player is away, nothing is done for them but by `begin_year`, autobuild and their
  // routes, in that order, and so no trade is accepted on worse terms than they set.
  claim before Settlement.autobuild(builder, _) {
    last Settlement.begin_year(after, year) returned _ and identical(after, builder)
  }

  claim before Settlement.run_routes(trader, _, seen) {
    last Settlement.autobuild(after, _) returned _
      and identical(after, trader)
      and identical(seen, sightings)
  }

  claim if old government is none {
    last Settlement.begin_year(_, year) returned answers
      and last Settlement.run_routes(after, year, _) returned ships
      and identical(after, result.home)
      and identical(answers + ships, result.outgoing)
  }

  claim if old government is none {
    identical(result.home.instructions, old home.instructions)
      and settlement.keeps_to(old home.instructions, result.outgoing)
  }

  // Nor do they gain or lose any goods but their own star's harvest, except by ship or to pay
  // for a city.
  claim if old government is none {
    every good: Good {
      brought = arrivals.sum(letter => letter.content.cargo(good))
      spent = if result.home.cities > old home.cities { 10 * old home.cities } else { 0 }
      gained = result.home.holds(good)
        + cargo_in(result.outgoing, good)
        - (old home).holds(good)
        - brought
        + spent
      gained == 0 or (gained > 0 and good == old home.star.good)
    }
  }

  for at, letter in arrivals {
    invariant every good: Good {
      home.holds(good) == (old home).holds(good) + arrivals[..at].sum(it => it.content.cargo(good))
    }

    home.receive(journal_size + at + 1, letter)
  }

  var outgoing = home.begin_year(year)
  if edit government is some(ruler) {
    outgoing.append(ruler.rule(edit home, year, arrivals))
  } else {
    home.autobuild(year)
    outgoing.append(home.run_routes(year, sightings))
  }

  Turn { home, government, outgoing }
}
