// What travels between stars, and how long it takes.
import ./goods { Good }
import ./offers { Lot, Offer, Verdict }
import ./stars { Star, Year, distance }
import ./voyages { Pace, Ship }
import ./words { Name, Words }

pub type Content =
  | greeting(signed: Name, words: Words)
  | offer(Offer)
  | answer(Offer, Verdict)  // This goes by light, even from a ship.
  | homecoming(ship: Ship, load: Lot?)

// Returns none for what goes by light.
pub fn Content.pace(self) -> Pace? {
  match self {
    :greeting(_, _) | :answer(_, _) => none
    :offer(offer) => offer.ship?.pace
    :homecoming(ship, _) => ship.pace
  }
}

// How much of a good is aboard.
pub spec fn Content.cargo(self, good: Good) -> Int {
  match self {
    :offer(offer) => offer.gives.amount(good)
    :homecoming(_, some(load)) => load.amount(good)
    else => 0
  }
}

// What a settlement asks to have sent. With no star, it's a broadcast to all the others. The galaxy
// adds the sender and the year, so a settlement can't get those wrong.
pub data Dispatch { to: Star?, content: Content }

pub data Letter { from: Star, to: Star, left: Year, content: Content }

// `arrives`, for claims.
pub spec fn Letter.due(self) -> Int {
  @left + (distance(@from, @to) * (@content.pace() else 2) + 1) / 2
}

pub fn Letter.arrives(self) -> Year {
  spec light_years = distance(@from, @to)

  claim result == @due()

  // Light takes a year for each light-year, and a ship takes longer.
  claim if @content is :greeting(_, _) | :answer(_, _) { result == @left + light_years }
  claim if @content is :offer(offer) and offer.ship is none { result == @left + light_years }
  claim if @content.pace() is some(pace) { 0 <= 2 * (result - @left) - pace * light_years <= 1 }

  // Nothing outruns light, and goods never keep up with it.
  claim result >= @left + light_years
  claim every good: Good {
    if @content.cargo(good) > 0 and light_years > 0 { result > @left + light_years }
  }

  half_years = distance(@from, @to) * (@content.pace() else 2)
  @left + half_years.ceil_div(2)
}

// No letter between two stars takes more years than this.
pub fn longest_voyage(from: Star, to: Star) -> Int {
  claim every pace: Pace { pace * distance(from, to) <= 2 * result }

  3 * distance(from, to)
}

pub fn Dispatch.letter(self, from: Star, to: Star, left: Year) -> Letter {
  Letter { from, to, left, content: @content }
}

// Empty stars are included. The sender can't know which are, and one may be settled meanwhile.
pub fn Dispatch.recipients(self, from: Star) -> List<Star> {
  claim every star: Star {
    result.has(star) == if @to is some(to) { star == to } else { star != from }
  }

  claim result.all_distinct(star => star)

  proof others_differ(Star.all, from)
  if @to is some(to) { [to] } else { Star.all.filter(star => star != from) }
}

proof fn others_differ(all: [Star], from: Star) {
  require all.all_distinct(star => star)
  claim all.filter(star => star != from).all_distinct(star => star)

  if all.last() is some(last) { others_differ(all[..all.size - 1], from) }
}

// Whether sending this from a star in some year should put `letter` in space.
pub spec fn Dispatch.calls_for(self, from: Star, year: Year, letter: Letter) -> Bool {
  letter.from == from
    and letter.left == year
    and identical(letter.content, @content)
    and if @to is some(to) { letter.to == to } else { letter.to != from }
}

pub spec fn cargo_in(outgoing: [Dispatch], good: Good) -> Int {
  outgoing.sum(dispatch => dispatch.content.cargo(good))
}

// What goes back to the star that made an offer: the answer, and then its ship if it has one.
pub fn replies(to: Star, offer: Offer, verdict: Verdict) -> List<Dispatch> {
  // A ship comes home with the price if its offer was accepted, and otherwise with its cargo.
  claim every reply in result { reply.to == to }
  claim every good: Good {
    cargo_in(result, good)
      == if verdict is :accepted { offer.wants.amount(good) } else { offer.gives.amount(good) }
  }

  // The answer is the verdict, and nothing else goes but the ship.
  claim result.size == (if offer.ship is none { 1 } else { 2 })
  claim identical(result[0].content, :answer(offer, verdict))
  claim if offer.ship is some(ship) { result[1].content is :homecoming(same, _) and same == ship }

  answer = Dispatch { to, content: :answer(offer, verdict) }
  ship = offer.ship else return [answer]
  [answer, Dispatch { to, content: :homecoming(ship, offer.return_load(verdict)) }]
}

// What goes back from an empty star. Light goes by unheard, and a ship turns for home.
pub fn unanswered(arrivals: [Letter]) -> List<Dispatch> {
  // Each star is sent back all the cargo that it offered here, and no other.
  claim goes_back(arrivals, result)

  var outgoing = List<Dispatch>()
  for letter in arrivals {
    if letter.content is :offer(offer) and offer.ship is not none {
      outgoing.append(replies(letter.from, offer, :nobody_there))
    }
  }

  outgoing
}

spec fn goes_back(arrivals: [Letter], outgoing: [Dispatch]) -> Bool {
  (every dispatch in outgoing { dispatch.to is not none }) and every star: Star {
    every good: Good {
      outgoing.sum(it => if it.to == star { it.content.cargo(good) } else { 0 })
        == arrivals.sum(it => if it.from == star and it.content is :offer(offer) {
          offer.gives.amount(good)
        } else {
          0
        })
    }
  }
}
