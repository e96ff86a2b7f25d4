// What a settlement knows of a ship that it has sent. That's only what it loaded, and any answer
// that has reached it, so a ship may have turned for home years before its trip says so.
import ./letters { Letter }
import ./offers { Lot, Voyage }
import ./stars { Star, Year }

pub data Trip {
  to: Star,
  gives: Lot,
  wants: Lot,
  left: Year,
  lands: Year,  // At `to`.
  voyage: Voyage,
  homeward: Homeward? = none,
}

pub data Homeward { load: Lot?, due: Year }

// Call this for each letter that arrives, whether or not it's about this trip.
pub fn Trip.note_answer(edit self, letter: Letter) {
  :answer(offer, verdict) = letter.content else return
  ship = offer.ship else return
  if ship.voyage != @voyage { return }

  // The ship set out along with its answer.
  load = offer.return_load(verdict)
  following = Letter { ..letter, content: :homecoming(ship, load) }
  @homeward = Homeward { load, due: following.arrives() }
}
