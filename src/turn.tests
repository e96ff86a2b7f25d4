// What's done in an owner's place each year, as players see it.
import ./galaxy { Galaxy }
import ./goods { Stock }
import ./helpers { enter, enter_all, pass_years, report, settle }
import ./stars { Star }

const ann = Star.achernar   // Ice.
const bob = Star.hamal      // Ore, 4 light-years from Ann.
const di = Star.procyon     // Spice, 4.
const eve = Star.polaris    // Grain, 5.
const cy = Star.rasalhague  // Ore, 6.

// Everyone has joined, and it's year 400.
fn new_game() -> Galaxy {
  var galaxy = Galaxy.new()
  galaxy.begin(1)
  for star in [ann, bob, di, eve, cy] { settle(edit galaxy, star) }
  galaxy
}

fn pass_to(edit galaxy: Galaxy, year: Year) { pass_years(edit galaxy, year - galaxy.year) }

// ## Autobuild

// Ann is brought 30 ore and 30 spice in year 412, and 30 grain in 415.
fn with_supplies_coming() -> Galaxy {
  var galaxy = new_game()
  for star in [bob, di, eve] {
    enter_all(edit galaxy, ann, ["standing accept 30 {star.good.name} for 1 ice"])
    enter_all(edit galaxy, star, ["ship achernar 30 {star.good.name} for 1 ice"])
  }

  galaxy
}

test "autobuild adds one city a year, from the year that the last good is bought" {
  var galaxy = with_supplies_coming()
  enter_all(edit galaxy, ann, ["autobuild on"])
  for (year, cities, stock) in [
    (414, 1, Stock { ore: 30, ice: 56, spice: 30 }),
    (415, 2, Stock { ore: 20, ice: 47, grain: 20, spice: 20 }),
    (416, 3, Stock { ice: 31 }),
    (417, 3, Stock { ice: 37 }),
  ] {
    pass_to(edit galaxy, year)
    expect galaxy.home(ann).cities == cities and galaxy.home(ann).stock == stock
  }

  for (year, cities) in [(418, 1), (419, 2), (420, 3)] {
    pass_to(edit galaxy, year)
    expect report(galaxy, bob, "telescope achernar")[2] == "cities      {cities}"
  }
}

test "nothing is built if autobuild was never on, or has been turned off" {
  var galaxy = with_supplies_coming()
  if each(false, true) {
    enter_all(edit galaxy, ann, ["autobuild on", "autobuild off"])
  }

  pass_to(edit galaxy, 420)
  expect galaxy.home(ann).cities == 1
}

test "`status` has a last row just while autobuild is on, and either command can be repeated" {
  var galaxy = new_game()
  plain = report(galaxy, ann, "status")
  enter_all(edit galaxy, ann, ["autobuild on", "autobuild on"])
  for muddle in ["autobuild", "autobuild maybe", "autobuild off now"] {
    expect enter(edit galaxy, ann, muddle) == "no: try `autobuild on` or `autobuild off`\n"
  }

  expect report(galaxy, ann, "status") == plain + ["autobuild    on"]
  enter_all(edit galaxy, ann, ["autobuild off", "autobuild off"])
  expect report(galaxy, ann, "status") == plain
}

// ## Making routes

const buy = "standing accept 1 ice for 4 ore"  // This is more than any old colony pays.

// Returns how each line of Ann's `routes` ends.
fn outlooks(galaxy: Galaxy) -> List<Text> {
  report(galaxy, ann, "routes").map(line => Text(line.cut_text(": ").1 else panic("{line}")))
}

fn route_numbers(galaxy: Galaxy) -> List<Int> {
  report(galaxy, ann, "routes").filter_map(line => line.cut('.').0.to_int())
}

test "a route that isn't allowed is refused, and takes no number" {
  var galaxy = new_game()
  for line in [
    "route achernar 5 ice for 5 ore",
    "route any 5 ice for robotics",
    "route any cryonics for 5 ore",
    "route any 5 ice for 9 ice",
    "route any 0 ice for 5 ore",
    "route any 5 ice for 1000001 ore",
    "route any 5 ice for 5 ore keep 0",
    "route any 5 ice for 5 ore keep 1000001",
    "route any 5 ice for 5 ore until 0",
    "route any 5 ice for 5 ore until 1000001",
    "route any 5 ice for 5 ore until",
    "route any 5 ice for 5 ore until 5 keep 5",
    "route any 5 ice for 5 ore keep 5 keep 5",
    "route 5 ice for 5 ore",
    "route for",
    "route cancel",
    "route cancel 1",
  ] {
    expect enter(edit galaxy, ann, line).starts_with("no: ")
  }

  expect report(galaxy, ann, "routes") == ["You have no routes."]
  largest = "1000000 ice for 1000000 ore keep 1000000 until 1000000"
  enter_all(edit galaxy, ann, ["ROUTE hamal {largest}"])
  expect report(galaxy, ann, "routes") == ["1. Hamal {largest}: sees no buyer"]
}

test "I can have ten routes, with no stock, and a number is never used again" {
  var galaxy = new_game()
  line = "route any 900 spice for 1 ore"
  for _ in 0..10 { enter_all(edit galaxy, ann, [line]) }
  expect enter(edit galaxy, ann, line) == "no: you have too many routes; cancel one first\n"
  expect route_numbers(galaxy) == [1, 2, 3, 4, 5, 6, 7, 8, 9, 10]

  enter_all(edit galaxy, ann, ["route cancel 2", "route cancel 10", line])
  expect enter(edit galaxy, ann, "route cancel 2").starts_with("no: no route")
  expect route_numbers(galaxy) == [1, 3, 4, 5, 6, 7, 8, 9, 11]
}

test "`routes` gives the first reason that's true now, and a new route sends nothing that year" {
  var galaxy = new_game()
  enter_all(edit galaxy, bob, [buy])
  pass_to(edit galaxy, 404)
  enter_all(edit galaxy, ann, [
    "route vega 5 ore for 20 ice until 38",
    "route vega 5 ore for 20 ice until 39",
    "route hamal 5 ice for 21 ore",
    "route hamal 39 ice for 20 ore",
    "route hamal 5 ice for 20 ore keep 34",
    "route hamal 5 ice for 20 ore keep 33",
    "route any 35 ice for 20 ore",
  ])
  blocked: List<Text> = [
    "has enough", "sees no buyer", "sees no buyer", "waits for cargo", "waits for cargo",
  ]
  expect outlooks(galaxy) == blocked + ["ready", "ready"]
  expect report(galaxy, ann, "journal") == []

  for _ in 0..3 { enter_all(edit galaxy, ann, ["ship vega 1 ice for 1 ore"]) }

  // Those ships took 3 of her 38 ice.
  expect outlooks(galaxy)[0] == "sees no buyer"
  expect outlooks(galaxy)[1..] == blocked[1..] + ["waits for cargo", "waits for a ship"]
}

test "my own star is no buyer" {
  var galaxy = new_game()
  enter_all(edit galaxy, ann, [buy, "route any 5 ice for 20 ore"])
  pass_to(edit galaxy, 410)
  expect outlooks(galaxy) == ["sees no buyer"]
}
