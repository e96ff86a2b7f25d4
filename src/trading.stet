// How a settlement makes and answers offers.
part of settlement

// An offer that has arrived and has no answer yet. `number` is its entry in the journal.
pub data Pending { number: Int, from: Star, lapses: Year, offer: Offer }

// All of a good that's at this star, whether in store or aboard a visiting ship.
pub spec fn Settlement.holds(self, good: Good) -> Int {
  @stock.amount(good) + @pending.sum(waiting => waiting.offer.gives.amount(good))
}

// Every good that was here is still here or aboard `outgoing`, and there's no more of it.
spec fn Settlement.balances(self, was: Settlement, outgoing: [Dispatch]) -> Bool {
  every good: Good { @holds(good) + cargo_in(outgoing, good) == was.holds(good) }
}

// Whether `amount` of a good could be one year's harvest.
pub spec fn Settlement.could_harvest(self, good: Good, amount: Int) -> Bool {
  0
    <= amount
    <= if good == @star.good {
      @cities * (2 + @inventions.count(it => it.effect is :harvest))
    } else {
      0
    }
}

pub fn Settlement.can_pay(self, lot: Lot) -> Bool {
  match lot {
    :invention(invention) => @inventions.has(invention)
    :goods(quantity, good) => @stock.amount(good) >= quantity
  }
}

fn Settlement.pay(edit self, lot: Lot) {
  proved require @can_pay(lot)

  // Teaching an invention costs nothing.
  if lot is :goods(quantity, good) { @stock.adjust(good, -quantity) }
}

fn Settlement.gain(edit self, lot: Lot) {
  match lot {
    :invention(invention) => @inventions.push_unique(invention)
    :goods(quantity, good) => @stock.adjust(good, quantity)
  }
}

fn Settlement.beam_offer(edit self, to: Star, gives: Invention, wants: Invention) -> Dispatch {
  if not @inventions.has(gives) { fail Refusal.cannot_pay(:invention(gives)) }
  @transmit(to, :offer(Offer { gives: :invention(gives), wants: :invention(wants) }))
}

fn Settlement.answer_by_hand(edit self, number: Int, verdict: Verdict) -> List<Dispatch> {
  at = @pending.find_where(waiting => waiting.number == number) else fail Refusal.no_such_offer
  price = @pending[at].offer.wants
  if verdict is :accepted and not @can_pay(price) { fail Refusal.cannot_pay(price) }
  @answer(at, verdict)
}

// Goes through the offers, oldest first, so that each is judged by what the earlier ones have left.
fn Settlement.answer_waiting_offers(edit self, year: Year) -> List<Dispatch> {
  claim identical(@instructions, old @instructions)

  // Each answer is the one that this settlement's instructions give, with its stock and inventions
  // as they are at that moment.
  claim before Settlement.answer(home, at, verdict) {
    at < home.pending.size and home.is_standing_verdict(home.pending[at], year, verdict)
  }

  // Those answers are sent, and nothing else is.
  claim identical(result, Settlement.answer.calls.flat_map(call => call.result else []))

  // An offer goes on waiting only if the instructions were asked, and had no answer.
  claim every waiting in @pending {
    any Settlement.standing_verdict(_, asked, asked_in) returned none {
      identical(asked, waiting) and asked_in == year
    }
  }

  claim keeps_to(@instructions, result)
  claim @balances(old self, result)

  var outgoing = List<Dispatch>(), at = 0
  while at < @pending.size {
    // Each answer moves goods between the stores and a ship, and leaves the total as it was.
    invariant @balances(old self, outgoing)

    if @standing_verdict(@pending[at], year) is some(verdict) {
      outgoing.append(@answer(at, verdict))
    } else {
      at += 1
    }
  }

  outgoing
}

// No trade is accepted on worse terms than the owner set for that star.
pub spec fn keeps_to(rules: [Instruction], outgoing: [Dispatch]) -> Bool {
  every dispatch in outgoing {
    if dispatch.content is :answer(offer, :accepted) {
      dispatch.to is some(sender) and instructions.permit(rules, sender, offer)
    }
  }
}

spec fn Settlement.is_standing_verdict(
  self,
  waiting: Pending,
  year: Year,
  verdict: Verdict?,
) -> Bool {
  if year >= waiting.lapses {
    verdict == :lapsed
  } else {
    verdict == decide(@instructions, waiting.from, waiting.offer, @stock, @inventions)
  }
}

fn Settlement.standing_verdict(self, waiting: Pending, year: Year) -> Verdict? {
  claim @is_standing_verdict(waiting, year, result)

  if year >= waiting.lapses { return :lapsed }
  decide(@instructions, waiting.from, waiting.offer, @stock, @inventions)
}

// Every answer goes through here, so each offer gets just one.
fn Settlement.answer(edit self, at: Size, verdict: Verdict) -> List<Dispatch> {
  require at < @pending.size
  proved require if verdict is :accepted { @can_pay(@pending[at].offer.wants) }

  // Whatever the answer, goods are neither made nor lost.
  claim @balances(old self, result)

  // The verdict is carried out: its sender is told, and the trade is made only if it's accepted.
  spec offer = (old @pending)[at].offer
  claim identical(result, letters.replies((old @pending)[at].from, offer, verdict))
  claim identical(@pending, (old @pending)[..at] + (old @pending)[at + 1..])
  claim identical(self, Settlement {
    ..old self,
    pending: @pending,
    stock: @stock,
    inventions: @inventions,
  })

  claim every good: Good {
    traded = if verdict is :accepted { offer.gain(good) } else { 0 }
    @stock.amount(good) == (old @stock).amount(good) + traded
  }

  claim every invention: Invention {
    @inventions.has(invention)
      == ((old @inventions).has(invention)
        or (verdict is :accepted and offer.gives == :invention(invention)))
  }

  waiting = @pending.remove(at)
  if verdict is :accepted {
    @pay(waiting.offer.wants)
    @gain(waiting.offer.gives)
  }

  letters.replies(waiting.from, waiting.offer, verdict)
}
