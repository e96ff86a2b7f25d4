// What a settlement knows of a ship that it has sent. That's only what it loaded, and any answer
// that has reached it, so a ship may have turned for home years before its trip says so.
import ./letters { Letter }
import ./offers { Lot, Voyage }
import ./stars { Star, Year }

pub data Trip {
  to: Star,
  gives: Lot,
  wants: Lot,
  left: Year,
  lands: Year,  // At `to`.
  voyage: Voyage,
  homeward: Homeward? = none,
}

pub data Homeward { load: Lot?, due: Year }

// Call this for each letter that arrives, whether or not it's about this trip.
pub fn Trip.note_answer(edit self, letter: Letter) {
  claim @has_noted(old self, letter)

  // What's noted is the load and the year of the ship that `replies` sends with that answer.
  claim if letter.content is :answer(offer, verdict) and offer.ship?.voyage == @voyage {
    following = letters.replies(letter.to, offer, verdict)[1]
    @homeward is some(back)
      and following.content is :homecoming(ship, load)
      and ship.voyage == @voyage
      and load == back.load
      and following.letter(letter.from, letter.to, letter.left).due() == back.due
  }

  // Its owner is never told to wait for a year that has already come.
  claim if @homeward != old @homeward and stars.distance(letter.from, letter.to) > 0 {
    @homeward is some(back) and back.due > letter.due()
  }

  :answer(offer, verdict) = letter.content else return
  ship = offer.ship else return
  if ship.voyage != @voyage { return }

  // The ship set out along with its answer.
  load = offer.return_load(verdict)
  following = Letter { ..letter, content: :homecoming(ship, load) }
  @homeward = Homeward { load, due: following.arrives() }
}

// Only its own answer changes a trip. The ship then brings the price if it was sold, and otherwise
// its cargo, at the pace that it left with.
pub spec fn Trip.has_noted(self, was: Trip, letter: Letter) -> Bool {
  if letter.content is :answer(offer, verdict)
      and offer.ship is some(ship)
      and ship.voyage == was.voyage {
    lot = if verdict is :accepted { offer.wants } else { offer.gives }
    self == Trip { ..was, homeward: @homeward }
      and @homeward is some(back)
      and back.load == (if lot is :goods(_, _) { some(lot) } else { none })
      and back.due == letter.left + (stars.distance(letter.from, letter.to) * ship.pace + 1) / 2
  } else {
    self == was
  }
}
