import ./voyages { ReturnLeg }

// Sol harvests grain.
fn at_sol(stock: Stock) -> Settlement { Settlement { star: :sol, name: "Home", stock } }

test "an invention is paid for once, and only at a star of its good" {
  var home = at_sol(Stock { grain: 79, ore: 99 })
  home.invent(:genetics)
  expect home.invent(:genetics) fails :already_known(:genetics)
  expect home.invent(:canning) fails :short_of(:grain, 60)
  expect home.invent(:robotics) fails :foreign_invention(:robotics)
  expect home.stock == Stock { grain: 59, ore: 99 } and home.inventions == [:genetics]
}

test "a city takes every good, and the next takes more" {
  var home = at_sol(Stock { ore: 30, ice: 30, grain: 30, spice: 29 })
  home.build()
  expect home.build() fails :short_of(:spice, 20)
  expect home.cities == 2 and home.stock == Stock { ore: 20, ice: 20, grain: 20, spice: 19 }
}

test "the harvest fills the stores, and never throws away what's over" {
  (before, after) = each((0, 2), (199, 200), (200, 200), (500, 500))
  var home = at_sol(Stock { grain: before })
  home.harvest()
  expect home.stock == Stock { grain: after }
}

test "cities and inventions raise the harvest and the stores" {
  home = Settlement { ..at_sol(Stock {}), cities: 3, inventions: [:robotics, :genetics, :canning] }
  expect home.yearly_harvest() == 12 and home.storage() == 800
}

test "with every invention, ships are as fast as they get" {
  home = Settlement { ..at_sol(Stock {}), inventions: Invention.all }
  expect home.pace() == 3 and home.fleet() == 9
}

test "a voyage is kept until its own ship is home, and learns only from its own answer" {
  var home = Settlement { ..at_sol(Stock { grain: 10 }), unlisted_ships: 1 }
  command = Command.ship(:bellatrix, :goods(5, :grain), :goods(9, :ore))
  _ = home.obey(command, 0)
  :offer(offer) = home.obey(command, 1)[0].content else panic("no ship left")
  expect home.voyages.map(voyage => (voyage.left, voyage.lands)) == [(0, 12), (1, 13)]

  replies = letters.replies(:sol, offer, :accepted).map(it => it.letter(:bellatrix, :sol, 15))
  home.receive(1, replies[0])
  expect home.voyages.map(voyage => voyage.homeward)
    == [none, some(ReturnLeg { load: :goods(9, :ore), due: 27 })]
  home.receive(2, replies[1])
  expect home.voyages.map(voyage => voyage.left) == [0] and home.ships_away() == 2

  // A ship from an earlier program may have no number.
  home.receive(3, Letter { ..replies[1], content: :homecoming(Ship { pace: 6 }, none) })
  expect home.voyages.map(voyage => voyage.left) == [0] and home.ships_away() == 1
}

type Few = Int where 0 <= it <= 6

test "an instruction takes its terms just if accepting by hand would work, and leave its `keep`" (
  grain: Few,
  price: Few,
  cargo: Few,
  keep: Few,
) {
  gives = each(Lot.goods(cargo + 1, :grain), Lot.goods(cargo + 1, :ore), Lot.invention(:fusion))
  offer = Offer { gives, wants: :goods(price + 1, :grain), ship: Ship { pace: 6 } }
  var home = Settlement {
    ..at_sol(Stock { grain }),
    instructions: [
      Instruction { from: none, action: :accept(:lot(gives), :lot(offer.wants), keep) },
    ],
    pending: [Pending { number: 1, from: :vega, lapses: 30, offer }],
  }

  var by_hand = copy home
  _ = by_hand.obey(:accept(1), 0) catch _ {}
  _ = home.answer_waiting_offers(0)
  expect home.pending.is_empty() == (by_hand.pending.is_empty() and by_hand.stock.grain >= keep)
}
