// The terms of a trade.
import bytes { Bytes }
import ./goods { Invention }

pub const offer_years = 30  // How long an offer waits for its answer, once it has arrived.

pub type Lot = invention(Invention)

pub Lot is Bytes

pub Lot is Shown {
  fn text(self) -> Text {
    match self {
      :invention(invention) => invention.name
    }
  }
}

// `gives` travels with the offer, under seal. So whoever accepts is paid at once, and the sender
// can't go back on it.
pub data Offer { gives: Lot, wants: Lot }

pub type Verdict = accepted | declined | lapsed
