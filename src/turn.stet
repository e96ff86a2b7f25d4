// One settlement's year. Nothing here can see the rest of the galaxy.
import ./government { Government }
import ./letters { Dispatch, Letter }
import ./settlement { Settlement }
import ./stars { Year }

pub data Turn { home: Settlement, government: Government?, outgoing: List<Dispatch> }

// The arrivals are numbered as they will be in the journal, which has `journal_size` entries so
// far.
pub fn live(
  take home: Settlement,
  take government: Government?,
  year: Year,
  journal_size: Int,
  arrivals: [Letter],
) -> Turn {
  // While a player is away, nothing is done for them but by `begin_year`, and so no trade is
  // accepted on worse terms than they set.
  claim if old government is none {
    last Settlement.begin_year(after, year) returned sent
      and identical(after, result.home)
      and identical(sent, result.outgoing)
  }

  claim if old government is none {
    identical(result.home.instructions, old home.instructions)
      and settlement.keeps_to(old home.instructions, result.outgoing)
  }

  for at, letter in arrivals { home.receive(journal_size + at + 1, letter) }
  var outgoing = home.begin_year(year)
  if edit government is some(ruler) { outgoing.append(ruler.rule(edit home, year, arrivals)) }
  Turn { home, government, outgoing }
}
