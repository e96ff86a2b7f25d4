// A settlement's ships: how many it has, how fast they go, and which are away.
part of settlement

pub fn Settlement.fleet(self) -> Size { 3 + 2 * @level(:fleet) }

pub fn Settlement.ships_away(self) -> Size { @voyages.size + @unlisted_ships }

pub fn Settlement.pace(self) -> Pace {
  Pace.of(6 - @level(:drive)) else panic("there are three drives, and none is learned twice")
}

// ## Leaving

fn Settlement.launch(edit self, to: Star, gives: Lot, wants: Lot, year: Year) -> Dispatch {
  // A ship leaves with just what's taken from the stores.
  claim if succeeds {
    every good: Good {
      @holds(good) + result.content.cargo(good) == (old self).holds(good)
    }
  }

  claim if succeeds {
    is_offer([result], to, gives, wants, Ship { pace: @pace(), voyage: @last_voyage })
  }

  claim if fails { identical(self, old self) }

  if to == @star { fail Refusal.own_star }
  if not @can_pay(gives) { fail Refusal.cannot_pay(gives) }
  if @ships_away() >= @fleet() { fail Refusal.no_ship }
  @pay(gives)
  @last_voyage += 1
  ship = Ship { pace: @pace(), voyage: @last_voyage }
  dispatch = Dispatch { to, content: :offer(Offer { gives, wants, ship }) }
  lands = dispatch.letter(@star, to, year).arrives()
  @voyages.push(Voyage { to, gives, wants, left: year, lands, number: @last_voyage })
  dispatch
}

// A ship that leaves goes at the end of the list, and no command changes the list otherwise.
spec fn Settlement.voyages_reflect(self, was: Settlement, command: Command, year: Year) -> Bool {
  @unlisted_ships == was.unlisted_ships
    and if command is :ship(to, gives, wants) {
      @voyages.last() is some(voyage)
        and identical(@voyages, was.voyages + [voyage])
        and voyage
          == Voyage { to, gives, wants, left: year, lands: voyage.lands, number: @last_voyage }
        and voyage.lands == year + (stars.distance(@star, to) * @pace() + 1) / 2
    } else {
      identical(@voyages, was.voyages)
    }
}

// ## Coming home

fn Settlement.end_voyage(edit self, number: VoyageNumber?) {
  if @voyages.find_where(voyage => number == voyage.number) is some(at) {
    _ = @voyages.remove(at)
  } else {
    @unlisted_ships -= 1
  }
}

// Just the voyage with that number has gone. If there was none, the ship was an unlisted one.
spec fn Settlement.has_ended_voyage(self, was: Settlement, number: VoyageNumber?) -> Bool {
  if every voyage in was.voyages { number != voyage.number } {
    identical(@voyages, was.voyages) and @unlisted_ships == was.unlisted_ships - 1
  } else {
    @unlisted_ships == was.unlisted_ships and any at, voyage in was.voyages {
      number == voyage.number and identical(@voyages, was.voyages[..at] + was.voyages[at + 1..])
    }
  }
}
