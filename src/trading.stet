// How a settlement makes and answers offers.
part of settlement

// An offer that has arrived and has no answer yet. `number` is its entry in the journal.
pub data Pending { number: Int, from: Star, lapses: Year, offer: Offer }

// All of a good that's at this star, whether in store or aboard a visiting ship.
pub spec fn Settlement.holds(self, good: Good) -> Int {
  @stock.amount(good) + @pending.sum(waiting => waiting.offer.gives.amount(good))
}

// Every good that was here is still here or aboard `outgoing`, and there's no more of it.
spec fn Settlement.balances(self, was: Settlement, outgoing: [Dispatch]) -> Bool {
  every good: Good { @holds(good) + cargo_in(outgoing, good) == was.holds(good) }
}

// Whether `amount` of a good could be one year's harvest.
pub spec fn Settlement.could_harvest(self, good: Good, amount: Int) -> Bool {
  0
    <= amount
    <= if good == @star.good {
      @cities * (2 + @inventions.count(it => it.effect is :harvest))
    } else {
      0
    }
}

pub fn Settlement.can_pay(self, lot: Lot) -> Bool {
  match lot {
    :invention(invention) => @inventions.has(invention)
    :goods(quantity, good) => @stock.amount(good) >= quantity
  }
}

fn Settlement.pay(edit self, lot: Lot) {
  proved require @can_pay(lot)

  // Teaching an invention costs nothing.
  if lot is :goods(quantity, good) { @stock.adjust(good, -quantity) }
}

fn Settlement.gain(edit self, lot: Lot) {
  match lot {
    :invention(invention) => @inventions.push_unique(invention)
    :goods(quantity, good) => @stock.adjust(good, quantity)
  }
}

fn Settlement.beam_offer(edit self, to: Star, gives: Invention, wants: Invention) -> Dispatch {
  if not @inventions.has(gives) { fail Refusal.cannot_pay(:invention(gives)) }
  @transmit(to, :offer(Offer { gives: :invention(gives), wants: :invention(wants) }))
}

fn Settlement.launch(edit self, to: Star, gives: Lot, wants: Lot, year: Year) -> Dispatch {
  // A ship leaves with just what's taken from the stores.
  claim if succeeds {
    every good: Good {
      @holds(good) + result.content.cargo(good) == (old self).holds(good)
    }
  }

  claim if succeeds {
    is_offer([result], to, gives, wants, Ship { pace: @pace(), voyage: @last_voyage })
  }

  claim if fails { identical(self, old self) }

  if to == @star { fail Refusal.own_star }
  if not @can_pay(gives) { fail Refusal.cannot_pay(gives) }
  if @ships_away() >= @fleet() { fail Refusal.no_ship }
  @pay(gives)
  @last_voyage += 1
  ship = Ship { pace: @pace(), voyage: @last_voyage }
  dispatch = Dispatch { to, content: :offer(Offer { gives, wants, ship }) }
  lands = dispatch.letter(@star, to, year).arrives()
  @voyages.push(Voyage { to, gives, wants, left: year, lands, number: @last_voyage })
  dispatch
}

// `number` is the letter's entry in the journal.
pub fn Settlement.receive(edit self, number: Int, letter: Letter) {
  // All that a ship brings is kept, and no other letter adds any goods.
  claim every good: Good {
    @holds(good) == (old self).holds(good) + letter.content.cargo(good)
  }

  // A ship that comes home frees its place in the fleet, and no letter counts toward a limit.
  claim @ships_away()
    == (old self).ships_away() - if letter.content is :homecoming(_, _) { 1 } else { 0 }
  claim @transmissions == old @transmissions and @broadcast_wait == old @broadcast_wait

  // Only an answer or a homecoming changes the list of ships, and only for its own ship.
  claim if letter.content is :homecoming(ship, _) {
    @has_ended_voyage(old self, ship.voyage)
  } else {
    @unlisted_ships == old @unlisted_ships
      and @voyages.size == old @voyages.size
      and every at, voyage in old @voyages { @voyages[at].has_noted(voyage, letter) }
  }

  // No letter but its own ship's homecoming changes a route.
  claim @last_voyage == old @last_voyage and @routes.size == old @routes.size
  claim every at, route in old @routes {
    if letter.content is :homecoming(ship, _)
        and route.away is some(left)
        and ship.voyage == left.voyage {
      identical(@routes[at], Route { ..route, away: none, unsold: @routes[at].unsold })
    } else {
      identical(@routes[at], route)
    }
  }

  // An offer joins the end of the queue, under its sender's name and on its sender's terms.
  claim identical(@instructions, old @instructions)
  claim if letter.content is :offer(offer) {
    @pending.last() is some(waiting)
      and identical(@pending, old @pending + [waiting])
      and waiting.number == number
      and waiting.from == letter.from
      and waiting.lapses == letter.due() + offer_years
      and identical(waiting.offer, offer)
  } else {
    identical(@pending, old @pending)
  }

  match letter.content {
    :greeting(_, _) => {}
    :offer(offer) => @pending.push(Pending {
      number,
      from: letter.from,
      lapses: letter.arrives() + offer_years,
      offer,
    })
    :answer(offer, verdict) => {
      if verdict is :accepted and offer.wants is :invention(_) { @gain(offer.wants) }
      for edit voyage in @voyages { voyage.note_answer(letter) }
    }
    :homecoming(ship, load) => {
      @end_voyage(ship.voyage)
      if load is some(lot) { @gain(lot) }
      for edit route in @routes { route.note_homecoming(ship.voyage, load, letter.arrives()) }
    }
  }
}

fn Settlement.end_voyage(edit self, number: VoyageNumber?) {
  if @voyages.find_where(voyage => number == voyage.number) is some(at) {
    _ = @voyages.remove(at)
  } else {
    @unlisted_ships -= 1
  }
}

// Just the voyage with that number has gone. If there was none, the ship was an unlisted one.
spec fn Settlement.has_ended_voyage(self, was: Settlement, number: VoyageNumber?) -> Bool {
  if every voyage in was.voyages { number != voyage.number } {
    identical(@voyages, was.voyages) and @unlisted_ships == was.unlisted_ships - 1
  } else {
    @unlisted_ships == was.unlisted_ships and any at, voyage in was.voyages {
      number == voyage.number and identical(@voyages, was.voyages[..at] + was.voyages[at + 1..])
    }
  }
}

fn Settlement.answer_by_hand(edit self, number: Int, verdict: Verdict) -> List<Dispatch> {
  at = @pending.find_where(waiting => waiting.number == number) else fail Refusal.no_such_offer
  price = @pending[at].offer.wants
  if verdict is :accepted and not @can_pay(price) { fail Refusal.cannot_pay(price) }
  @answer(at, verdict)
}

// Goes through the offers, oldest first, so that each is judged by what the earlier ones have left.
fn Settlement.answer_waiting_offers(edit self, year: Year) -> List<Dispatch> {
  claim identical(@instructions, old @instructions)

  // Each answer is the one that this settlement's instructions give, with its stock and inventions
  // as they are at that moment.
  claim before Settlement.answer(home, at, verdict) {
    at < home.pending.size and home.is_standing_verdict(home.pending[at], year, verdict)
  }

  // Those answers are sent, and nothing else is.
  claim identical(result, Settlement.answer.calls.flat_map(call => call.result else []))

  // An offer goes on waiting only if the instructions were asked, and had no answer.
  claim every waiting in @pending {
    any Settlement.standing_verdict(_, asked, asked_in) returned none {
      identical(asked, waiting) and asked_in == year
    }
  }

  claim keeps_to(@instructions, result)
  claim @balances(old self, result)

  var outgoing = List<Dispatch>(), at = 0
  while at < @pending.size {
    // Each answer moves goods between the stores and a ship, and leaves the total as it was.
    invariant @balances(old self, outgoing)

    if @standing_verdict(@pending[at], year) is some(verdict) {
      outgoing.append(@answer(at, verdict))
    } else {
      at += 1
    }
  }

  outgoing
}

// No trade is accepted on worse terms than the owner set for that star.
pub spec fn keeps_to(rules: [Instruction], outgoing: [Dispatch]) -> Bool {
  every dispatch in outgoing {
    if dispatch.content is :answer(offer, :accepted) {
      dispatch.to is some(sender) and instructions.permit(rules, sender, offer)
    }
  }
}

spec fn Settlement.is_standing_verdict(
  self,
  waiting: Pending,
  year: Year,
  verdict: Verdict?,
) -> Bool {
  if year >= waiting.lapses {
    verdict == :lapsed
  } else {
    verdict == decide(@instructions, waiting.from, waiting.offer, @stock, @inventions)
  }
}

fn Settlement.standing_verdict(self, waiting: Pending, year: Year) -> Verdict? {
  claim @is_standing_verdict(waiting, year, result)

  if year >= waiting.lapses { return :lapsed }
  decide(@instructions, waiting.from, waiting.offer, @stock, @inventions)
}

// Every answer goes through here, so each offer gets just one.
fn Settlement.answer(edit self, at: Size, verdict: Verdict) -> List<Dispatch> {
  require at < @pending.size
  proved require if verdict is :accepted { @can_pay(@pending[at].offer.wants) }

  // Whatever the answer, goods are neither made nor lost.
  claim @balances(old self, result)

  // The verdict is carried out: its sender is told, and the trade is made only if it's accepted.
  spec offer = (old @pending)[at].offer
  claim identical(result, letters.replies((old @pending)[at].from, offer, verdict))
  claim identical(@pending, (old @pending)[..at] + (old @pending)[at + 1..])
  claim identical(self, Settlement {
    ..old self,
    pending: @pending,
    stock: @stock,
    inventions: @inventions,
  })

  claim every good: Good {
    traded = if verdict is :accepted { offer.gain(good) } else { 0 }
    @stock.amount(good) == (old @stock).amount(good) + traded
  }

  claim every invention: Invention {
    @inventions.has(invention)
      == ((old @inventions).has(invention)
        or (verdict is :accepted and offer.gives == :invention(invention)))
  }

  waiting = @pending.remove(at)
  if verdict is :accepted {
    @pay(waiting.offer.wants)
    @gain(waiting.offer.gives)
  }

  letters.replies(waiting.from, waiting.offer, verdict)
}
