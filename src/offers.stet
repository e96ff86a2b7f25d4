// The terms of a trade.
import bytes { Bytes }
import ./goods { Good, Invention }
import ./voyages { Ship }

pub const offer_years = 30  // How long an offer waits for its answer, once it has arrived.

pub const max_quantity = 1_000_000

pub type Quantity = Int where 1 <= it <= max_quantity
pub type Lot = invention(Invention) | goods(Quantity, Good)

pub Lot is Bytes

pub Lot is Shown {
  fn text(self) -> Text {
    match self {
      :invention(invention) => invention.name
      :goods(quantity, good) => "{quantity} {good.name}"
    }
  }
}

pub spec fn Lot.amount(self, good: Good) -> Int {
  if self is :goods(quantity, kind) and kind == good { quantity } else { 0 }
}

// `gives` travels with the offer, under seal. So whoever accepts is paid at once, and the sender
// can't go back on it. An offer with no ship goes by light, which can't carry goods either way.
pub data Offer { gives: Lot, wants: Lot, ship: Ship? = none }
  where ship is not none or (gives is :invention(_) and wants is :invention(_))

// How much more of a good there is in the store of whoever accepts it.
pub spec fn Offer.gain(self, good: Good) -> Int { @gives.amount(good) - @wants.amount(good) }

pub type Verdict = accepted | declined | lapsed | nobody_there

// What the offer's ship takes home. An invention is never aboard, since it goes by light.
pub fn Offer.return_load(self, verdict: Verdict) -> Lot? {
  lot = if verdict is :accepted { @wants } else { @gives }
  if lot is :goods(_, _) { lot } else { none }
}
