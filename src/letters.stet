// What travels between stars, and how long it takes.
import ./offers { Offer, Verdict }
import ./stars { Star, Year, distance }
import ./words { Name, Words }

pub type Content = greeting(signed: Name, words: Words) | offer(Offer) | answer(Offer, Verdict)

// What a settlement asks to have sent. With no star, it's a broadcast to all the others. The galaxy
// adds the sender and the year, so a settlement can't get those wrong.
pub data Dispatch { to: Star?, content: Content }

pub data Letter { from: Star, to: Star, left: Year, content: Content }

pub fn Letter.arrives(self) -> Year {
  claim result == @left + distance(@from, @to)

  @left + distance(@from, @to)
}

// Empty stars are included. The sender can't know which are, and one may be settled meanwhile.
pub fn Dispatch.recipients(self, from: Star) -> List<Star> {
  claim every star: Star {
    result.has(star) == if @to is some(to) { star == to } else { star != from }
  }

  if @to is some(to) { [to] } else { Star.all.filter(star => star != from) }
}

// What goes back to the star that made an offer.
pub fn replies(to: Star, offer: Offer, verdict: Verdict) -> List<Dispatch> {
  [Dispatch { to, content: :answer(offer, verdict) }]
}
