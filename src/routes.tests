// Routes and autobuild, as players see them. routes_model.tests checks both in long random games.
import ./galaxy { Galaxy }
import ./goods { Stock }
import ./helpers {
  ann, bob, buy, cy, di, enter, enter_all, eve, new_game, pass_to, pass_years, report, settled,
}
import ./letters { Dispatch }

// ## Autobuild

// Ann is brought 30 ore and 30 spice in year 412, and 30 grain in 415.
fn with_supplies_coming() -> Galaxy {
  var galaxy = new_game()
  for star in [bob, di, eve] {
    enter_all(edit galaxy, ann, ["standing accept 30 {star.good.name} for 1 ice"])
    enter_all(edit galaxy, star, ["ship achernar 30 {star.good.name} for 1 ice"])
  }

  galaxy
}

test "autobuild adds one city a year, from the year that the last good is bought" {
  var galaxy = with_supplies_coming()
  enter_all(edit galaxy, ann, ["autobuild on"])
  for (year, cities, stock) in [
    (414, 1, Stock { ore: 30, ice: 56, spice: 30 }),
    (415, 2, Stock { ore: 20, ice: 47, grain: 20, spice: 20 }),
    (416, 3, Stock { ice: 31 }),
    (417, 3, Stock { ice: 37 }),
  ] {
    pass_to(edit galaxy, year)
    expect galaxy.home(ann).cities == cities and galaxy.home(ann).stock == stock
  }

  for (year, cities) in [(418, 1), (419, 2), (420, 3)] {
    pass_to(edit galaxy, year)
    expect report(galaxy, bob, "telescope achernar")[2] == "cities      {cities}"
  }
}

test "nothing is built if autobuild was never on, or has been turned off" {
  var galaxy = with_supplies_coming()
  if each(false, true) {
    enter_all(edit galaxy, ann, ["autobuild on", "autobuild off"])
  }

  pass_to(edit galaxy, 420)
  expect galaxy.home(ann).cities == 1
}

test "`status` has a last row just while autobuild is on, and either command can be repeated" {
  var galaxy = new_game()
  plain = report(galaxy, ann, "status")
  enter_all(edit galaxy, ann, ["autobuild on", "autobuild on"])
  for muddle in ["autobuild", "autobuild maybe", "autobuild off now"] {
    expect enter(edit galaxy, ann, muddle) == "no: try `autobuild on` or `autobuild off`\n"
  }

  expect report(galaxy, ann, "status") == plain + ["autobuild    on"]
  enter_all(edit galaxy, ann, ["autobuild off", "autobuild off"])
  expect report(galaxy, ann, "status") == plain
}

// ## Making routes

// Returns how each line of Ann's `routes` ends.
fn outlooks(galaxy: Galaxy) -> List<Text> {
  report(galaxy, ann, "routes").map(line => Text(line.cut_text(": ").1 else panic("{line}")))
}

fn route_numbers(galaxy: Galaxy) -> List<Int> {
  report(galaxy, ann, "routes").filter_map(line => line.cut('.').0.to_int())
}

test "a route that isn't allowed is refused, and takes no number" {
  var galaxy = new_game()
  for line in [
    "route achernar 5 ice for 5 ore",
    "route any 5 ice for robotics",
    "route any cryonics for 5 ore",
    "route any 5 ice for 9 ice",
    "route any 0 ice for 5 ore",
    "route any 5 ice for 1000001 ore",
    "route any 5 ice for 5 ore keep 0",
    "route any 5 ice for 5 ore keep 1000001",
    "route any 5 ice for 5 ore until 0",
    "route any 5 ice for 5 ore until 1000001",
    "route any 5 ice for 5 ore until",
    "route any 5 ice for 5 ore until 5 keep 5",
    "route any 5 ice for 5 ore keep 5 keep 5",
    "route 5 ice for 5 ore",
    "route for",
    "route cancel",
    "route cancel 1",
  ] {
    expect enter(edit galaxy, ann, line).starts_with("no: ")
  }

  expect report(galaxy, ann, "routes") == ["You have no routes."]
  largest = "1000000 ice for 1000000 ore keep 1000000 until 1000000"
  enter_all(edit galaxy, ann, ["ROUTE hamal {largest}"])
  expect report(galaxy, ann, "routes") == ["1. Hamal {largest}: sees no buyer"]
}

test "I can have ten routes, with no stock, and a number is never used again" {
  var galaxy = new_game()
  line = "route any 900 spice for 1 ore"
  for _ in 0..10 { enter_all(edit galaxy, ann, [line]) }
  expect enter(edit galaxy, ann, line) == "no: you have too many routes; cancel one first\n"
  expect route_numbers(galaxy) == [1, 2, 3, 4, 5, 6, 7, 8, 9, 10]

  enter_all(edit galaxy, ann, ["route cancel 2", "route cancel 10", line])
  expect enter(edit galaxy, ann, "route cancel 2").starts_with("no: no route")
  expect route_numbers(galaxy) == [1, 3, 4, 5, 6, 7, 8, 9, 11]
}

test "`routes` gives the first reason that's true now, and a new route sends nothing that year" {
  var galaxy = new_game()
  enter_all(edit galaxy, bob, [buy])
  pass_to(edit galaxy, 404)
  enter_all(edit galaxy, ann, [
    "route vega 5 ore for 20 ice until 38",
    "route vega 5 ore for 20 ice until 39",
    "route hamal 5 ice for 21 ore",
    "route hamal 39 ice for 20 ore",
    "route hamal 5 ice for 20 ore keep 34",
    "route hamal 5 ice for 20 ore keep 33",
    "route any 35 ice for 20 ore",
  ])
  blocked: List<Text> = [
    "has enough", "sees no buyer", "sees no buyer", "waits for cargo", "waits for cargo",
  ]
  expect outlooks(galaxy) == blocked + ["ready", "ready"]
  expect report(galaxy, ann, "journal") == []

  for _ in 0..3 { enter_all(edit galaxy, ann, ["ship vega 1 ice for 1 ore"]) }

  // Those ships took 3 of her 38 ice.
  expect outlooks(galaxy)[0] == "sees no buyer"
  expect outlooks(galaxy)[1..] == blocked[1..] + ["waits for cargo", "waits for a ship"]
}

test "my own star is no buyer" {
  var galaxy = new_game()
  enter_all(edit galaxy, ann, [buy, "route any 5 ice for 20 ore"])
  pass_to(edit galaxy, 410)
  expect outlooks(galaxy) == ["sees no buyer"]
}

// ## Sending ships

// Returns when and where Ann's ships have left for, as in "404 Hamal".
fn departures(galaxy: Galaxy) -> List<Text> {
  galaxy.journals.page(ann, 1, galaxy.journals.size(ann)).filter_map(it => match it.entry {
    :sent(_, year, Dispatch { to: some(to), content: :offer(_) }) => some("{year} {to.title()}")
    else => none
  })
}

fn with_route_to_bob() -> Galaxy {
  var galaxy = new_game()
  enter_all(edit galaxy, bob, [buy])
  enter_all(edit galaxy, ann, ["route hamal 5 ice for 20 ore until 40"])
  galaxy
}

test "a route ships once it sees a buyer, and again as its ship comes home, until it has enough" {
  var galaxy = with_route_to_bob()
  for year in 400..=403 {
    pass_to(edit galaxy, year)
    expect report(galaxy, ann, "routes") == ["1. Hamal 5 ice for 20 ore until 40: sees no buyer"]
  }

  pass_to(edit galaxy, 404)
  expect report(galaxy, ann, "journal")
    == ["#1 year 404, to Hamal (due 416): your ship will offer 5 ice for 20 ore"]
  expect outlooks(galaxy) == ["left for Hamal in year 404"]

  pass_to(edit galaxy, 452)
  expect galaxy.home(ann).stock == Stock { ore: 40, ice: 124 }
    and outlooks(galaxy) == ["has enough"]
  pass_to(edit galaxy, 460)
  expect departures(galaxy) == ["404 Hamal", "428 Hamal"]
}

test "a route goes by old light, and waits for its ship even after hearing that it's unsold" {
  var galaxy = with_route_to_bob()
  pass_to(edit galaxy, 401)
  enter_all(edit galaxy, bob, ["standing cancel 1"])
  for year in 404..=457 {
    pass_to(edit galaxy, year)
    expect outlooks(galaxy) == ["left for Hamal in year 404"]
  }

  pass_to(edit galaxy, 458)
  expect outlooks(galaxy) == ["sees no buyer"]
  expect report(galaxy, ann, "journal 2") == [
    "#2 year 450, from Hamal (sent 446): your offer of 5 ice for 20 ore has lapsed",
    "#3 year 458, from Hamal (sent 446): your ship is home with 5 ice",
  ]
}

test "a route doesn't take a ship that I sent by hand for its own" {
  var galaxy = with_route_to_bob()
  pass_to(edit galaxy, 402)
  enter_all(edit galaxy, ann, ["ship hamal 5 ice for 20 ore"])
  pass_to(edit galaxy, 426)
  expect galaxy.home(ann).stock.ore == 20 and outlooks(galaxy) == ["left for Hamal in year 404"]
  pass_to(edit galaxy, 428)
  expect galaxy.home(ann).stock.ore == 40 and outlooks(galaxy) == ["has enough"]
  expect departures(galaxy) == ["402 Hamal", "404 Hamal"]
}

test "when ships leave together on the same terms, each route goes by what became of its own" {
  var galaxy = new_game()
  enter_all(edit galaxy, bob, ["{buy} keep 1000"])
  for _ in 0..2 {
    enter_all(edit galaxy, ann, ["route hamal 5 ice for 20 ore"])
  }

  pass_to(edit galaxy, 404)
  enter_all(edit galaxy, ann, ["ship hamal 5 ice for 20 ore"])
  for (year, answer) in [(416, "decline 3"), (417, "accept 2"), (418, "decline 1")] {
    pass_to(edit galaxy, year)
    enter_all(edit galaxy, bob, [answer])
  }

  pass_to(edit galaxy, 429)
  expect outlooks(galaxy) == ["left for Hamal in year 404", "left for Hamal in year 429"]
  pass_to(edit galaxy, 430)
  expect outlooks(galaxy) == ["sees no buyer", "left for Hamal in year 429"]
}

test "a route avoids a star for 50 years after its ship is home unsold" {
  (place, voyages) = each(
    ("any", "404 Hamal, 458 Rasalhague, 494 Rasalhague, 530 Hamal"),
    ("Hamal", "404 Hamal, 508 Hamal"),
  )
  var galaxy = new_game()
  enter_all(edit galaxy, bob, ["{buy} keep 1000"])
  enter_all(edit galaxy, cy, [buy])
  enter_all(edit galaxy, ann, ["route {place} 5 ice for 20 ore"])
  pass_to(edit galaxy, 404)
  expect report(galaxy, ann, "routes")
    == ["1. {place} 5 ice for 20 ore: left for Hamal in year 404"]
  pass_to(edit galaxy, 530)
  expect departures(galaxy).join(", ") == voyages
}

test "an `any` route takes the nearest buyer, whose first instruction that applies decides" {
  ban = "standing decline from achernar"
  (lines, voyage) = each(
    ([buy, ""], "404 Hamal"),
    ([ban, buy], "404 Procyon"),
    ([buy, ban], "404 Hamal"),
    (["standing decline from vega", buy], "404 Hamal"),
    (["standing accept 1 ice for 3 ore", buy], "404 Hamal"),
  )
  var galaxy = new_game()
  enter_all(edit galaxy, bob, lines)
  enter_all(edit galaxy, di, [buy])
  enter_all(edit galaxy, ann, ["route any 5 ice for 20 ore"])
  pass_to(edit galaxy, 404)
  expect departures(galaxy) == [voyage]
}

test "a tie is alphabetical even with Sol, which the telescope lists first" {
  var galaxy = settled([:bellatrix, :sol, :electra])
  for star in [Star.sol, :electra] {
    expect stars.distance(:bellatrix, star) == 4
    enter_all(edit galaxy, star, ["standing accept 1 ore for 1 ice"])
  }

  enter_all(edit galaxy, :bellatrix, ["route any 5 ore for 5 ice"])
  pass_years(edit galaxy, 4)
  expect report(galaxy, :bellatrix, "routes")[0].ends_with("left for Electra in year 4")
}

test "routes share the stock and the fleet in number order, and a cancelled one's ship sails on" {
  var galaxy = new_game()
  line = "route hamal 5 ice for 20 ore"
  enter_all(edit galaxy, bob, [buy])
  enter_all(edit galaxy, ann, ["{line} keep 34", line, line, line, line])
  pass_to(edit galaxy, 404)
  expect galaxy.home(ann).stock.ice == 23
  expect report(galaxy, ann, "routes") == [
    "1. Hamal 5 ice for 20 ore keep 34: waits for cargo",
    "2. Hamal 5 ice for 20 ore: left for Hamal in year 404",
    "3. Hamal 5 ice for 20 ore: left for Hamal in year 404",
    "4. Hamal 5 ice for 20 ore: left for Hamal in year 404",
    "5. Hamal 5 ice for 20 ore: waits for a ship",
  ]

  pass_to(edit galaxy, 405)
  enter_all(edit galaxy, ann, ["route cancel 2", line])
  expect route_numbers(galaxy) == [1, 3, 4, 5, 6]
  for year in 405..=428 {
    pass_to(edit galaxy, year)
    expect report(galaxy, bob, "telescope achernar")[1..]
      == ["settlement  New Achernar", "cities      1", "inventions  none"]
  }

  expect galaxy.home(ann).stock.ore == 60
  (left, waits) = ("left for Hamal in year 428", "waits for a ship")
  expect outlooks(galaxy) == [left, left, left, waits, waits]
}

test "autobuild comes before routes, and no `keep` holds it back" {
  var galaxy = with_supplies_coming()
  enter_all(edit galaxy, bob, ["standing accept 1 grain for 1 ore"])
  enter_all(edit galaxy, ann, [
    "autobuild on",
    "standing accept 1 ice for 1 ore keep 1000",
    "route hamal 25 grain for 1 ore keep 5",
    "route hamal 20 grain for 1 ore",
  ])
  pass_to(edit galaxy, 415)
  expect galaxy.home(ann).cities == 2
  expect outlooks(galaxy) == ["waits for cargo", "left for Hamal in year 415"]
}
