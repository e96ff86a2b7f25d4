// How a settlement makes and answers offers.
part of settlement

// An offer that has arrived and has no answer yet. `number` is its entry in the journal.
pub data Pending { number: Int, from: Star, lapses: Year, offer: Offer }

pub fn Settlement.can_pay(self, lot: Lot) -> Bool {
  match lot {
    :invention(invention) => @inventions.has(invention)
  }
}

fn Settlement.pay(edit self, lot: Lot) { require @can_pay(lot) }

fn Settlement.gain(edit self, lot: Lot) {
  match lot {
    :invention(invention) => _ = @inventions.push_unique(invention)
  }
}

fn Settlement.beam_offer(edit self, to: Star, gives: Invention, wants: Invention) -> Dispatch {
  if not @inventions.has(gives) { fail Refusal.cannot_pay(:invention(gives)) }
  @transmit(to, :offer(Offer { gives: :invention(gives), wants: :invention(wants) }))
}

// `number` is the letter's entry in the journal.
pub fn Settlement.receive(edit self, number: Int, letter: Letter) {
  match letter.content {
    :greeting(_, _) => {}
    :offer(offer) => @pending.push(Pending {
      number,
      from: letter.from,
      lapses: letter.arrives() + offer_years,
      offer,
    })
    :answer(offer, verdict) => if verdict is :accepted { @gain(offer.wants) }
  }
}

fn Settlement.answer_by_hand(edit self, number: Int, verdict: Verdict) -> List<Dispatch> {
  at = @pending.find_where(waiting => waiting.number == number) else fail Refusal.no_such_offer
  price = @pending[at].offer.wants
  if verdict is :accepted and not @can_pay(price) { fail Refusal.cannot_pay(price) }
  @answer(at, verdict)
}

fn Settlement.answer_waiting_offers(edit self, year: Year) -> List<Dispatch> {
  var outgoing = List<Dispatch>(), at = 0
  while at < @pending.size {
    if year >= @pending[at].lapses { outgoing.append(@answer(at, :lapsed)) } else { at += 1 }
  }

  outgoing
}

// Every answer goes through here, so each offer gets just one.
fn Settlement.answer(edit self, at: Size, verdict: Verdict) -> List<Dispatch> {
  waiting = @pending.remove(at)
  if verdict is :accepted {
    @pay(waiting.offer.wants)
    @gain(waiting.offer.gives)
  }

  letters.replies(waiting.from, waiting.offer, verdict)
}
