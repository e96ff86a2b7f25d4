// A ship that's away. A voyage is one ship's way out and back, and three things keep track of it:
// - a `Ship`, which travels through space in its letters
// - a `Voyage`, which stays at home in its settlement's list
// - a `Departure`, if a route sent it, which stays in that route
// The voyage's number ties them together. fleet.stet begins and ends a settlement's voyages.
import bytes { Bytes }
import ./letters { Letter }
import ./offers { Lot }
import ./stars { Star, Year }

// Each settlement numbers all of its ships' voyages, to tell which one has come home. The number is
// never shown.
pub type VoyageNumber = Size

// ## In space

// How many half-years a ship takes over a light-year. Light takes 2.
pub type Pace = Int where 3 <= it <= 6

pub data Ship { pace: Pace, voyage: VoyageNumber? = none }

// A ship that left before voyages had numbers was saved as just its pace.
pub Ship is Bytes {
  version = 2
  fn upgrade(take old: Pace) -> Ship { Ship { pace: old } }
}

// ## In a route

// This repeats a voyage's star, year and number, and has to stay for the sake of older galaxies.
// In one that was saved before there was a list of ships, a route's ship has no `Voyage`, so this
// is the only record of where and when it went.
pub data Departure { to: Star, year: Year, voyage: VoyageNumber }

// ## At home

// What a settlement knows of a ship that it has sent. That's only what it loaded, and any answer
// that has reached it, so a ship may have turned for home years before this says so.
pub data Voyage {
  to: Star,
  gives: Lot,
  wants: Lot,
  left: Year,
  lands: Year,  // At `to`.
  number: VoyageNumber,
  homeward: ReturnLeg? = none,
}

pub Voyage is Bytes { number as "voyage" }

// The part of a voyage that's known once its answer has come.
pub data ReturnLeg { load: Lot?, due: Year }

// Call this for each letter that arrives, whether or not it's about this voyage.
pub fn Voyage.note_answer(edit self, letter: Letter) {
  claim @has_noted(old self, letter)

  // What's noted is the load and the year of the ship that `replies` sends with that answer.
  claim if letter.content is :answer(offer, verdict) and offer.ship?.voyage == @number {
    following = letters.replies(letter.to, offer, verdict)[1]
    @homeward is some(back)
      and following.content is :homecoming(ship, load)
      and ship.voyage == @number
      and load == back.load
      and following.letter(letter.from, letter.to, letter.left).due() == back.due
  }

  // Its owner is never told to wait for a year that has already come.
  claim if @homeward != old @homeward and stars.distance(letter.from, letter.to) > 0 {
    @homeward is some(back) and back.due > letter.due()
  }

  :answer(offer, verdict) = letter.content else return
  ship = offer.ship else return
  if ship.voyage != @number { return }

  // The ship set out along with its answer.
  load = offer.return_load(verdict)
  following = Letter { ..letter, content: :homecoming(ship, load) }
  @homeward = ReturnLeg { load, due: following.arrives() }
}

// Only its own answer changes a voyage. The ship then brings the price if it was sold, and
// otherwise its cargo, at the pace that it left with.
pub spec fn Voyage.has_noted(self, was: Voyage, letter: Letter) -> Bool {
  if letter.content is :answer(offer, verdict)
      and offer.ship is some(ship)
      and ship.voyage == was.number {
    lot = if verdict is :accepted { offer.wants } else { offer.gives }
    self == Voyage { ..was, homeward: @homeward }
      and @homeward is some(back)
      and back.load == (if lot is :goods(_, _) { some(lot) } else { none })
      and back.due == letter.left + (stars.distance(letter.from, letter.to) * ship.pace + 1) / 2
  } else {
    self == was
  }
}
