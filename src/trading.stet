// How a settlement makes and answers offers.
part of settlement

// An offer that has arrived and has no answer yet. `number` is its entry in the journal.
pub data Pending { number: Int, from: Star, lapses: Year, offer: Offer }

// All of a good that's at this star, whether in store or aboard a visiting ship.
pub spec fn Settlement.holds(self, good: Good) -> Int {
  @stock.amount(good) + @pending.sum(waiting => waiting.offer.gives.amount(good))
}

// Every good that was here is still here or aboard `outgoing`, and there's no more of it.
spec fn Settlement.balances(self, was: Settlement, outgoing: [Dispatch]) -> Bool {
  every good: Good { @holds(good) + cargo_in(outgoing, good) == was.holds(good) }
}

// Whether `amount` of a good could be one year's harvest.
pub spec fn Settlement.could_harvest(self, good: Good, amount: Int) -> Bool {
  0
    <= amount
    <= if good == @star.good {
      @cities * (2 + @inventions.count(it => it.effect is :harvest))
    } else {
      0
    }
}

pub fn Settlement.can_pay(self, lot: Lot) -> Bool {
  match lot {
    :invention(invention) => @inventions.has(invention)
    :goods(quantity, good) => @stock.amount(good) >= quantity
  }
}

fn Settlement.pay(edit self, lot: Lot) {
  proved require @can_pay(lot)

  // Teaching an invention costs nothing.
  if lot is :goods(quantity, good) { @stock.adjust(good, -quantity) }
}

fn Settlement.gain(edit self, lot: Lot) {
  match lot {
    :invention(invention) => @inventions.push_unique(invention)
    :goods(quantity, good) => @stock.adjust(good, quantity)
  }
}

fn Settlement.beam_offer(edit self, to: Star, gives: Invention, wants: Invention) -> Dispatch {
  if not @inventions.has(gives) { fail Refusal.cannot_pay(:invention(gives)) }
  @transmit(to, :offer(Offer { gives: :invention(gives), wants: :invention(wants) }))
}

fn Settlement.answer_by_hand(edit self, number: Int, verdict: Verdict) -> List<Dispatch> {
  at = @pending.find_where(waiting => waiting.number == number) else fail Refusal.no_such_offer
  price = @pending[at].offer.wants
  if verdict is :accepted and not @can_pay(price) { fail Refusal.cannot_pay(price) }
  @answer(at, verdict)
}

// Every answer goes through here, so each offer gets just one.
fn Settlement.answer(edit self, at: Size, verdict: Verdict) -> List<Dispatch> {
  require at < @pending.size
  proved require if verdict is :accepted { @can_pay(@pending[at].offer.wants) }

  // Whatever the answer, goods are neither made nor lost.
  claim @balances(old self, result)

  // The verdict is carried out: its sender is told, and the trade is made only if it's accepted.
  spec offer = (old @pending)[at].offer
  claim identical(result, letters.replies((old @pending)[at].from, offer, verdict))
  claim identical(@pending, (old @pending)[..at] + (old @pending)[at + 1..])
  claim identical(self, Settlement {
    ..old self,
    pending: @pending,
    stock: @stock,
    inventions: @inventions,
  })

  claim every good: Good {
    traded = if verdict is :accepted { offer.gain(good) } else { 0 }
    @stock.amount(good) == (old @stock).amount(good) + traded
  }

  claim every invention: Invention {
    @inventions.has(invention)
      == ((old @inventions).has(invention)
        or (verdict is :accepted and offer.gives == :invention(invention)))
  }

  waiting = @pending.remove(at)
  if verdict is :accepted {
    @pay(waiting.offer.wants)
    @gain(waiting.offer.gives)
  }

  letters.replies(waiting.from, waiting.offer, verdict)
}
