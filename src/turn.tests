// What's done in an owner's place each year, as players see it.
import ./galaxy { Galaxy }
import ./goods { Stock }
import ./helpers { enter, enter_all, pass_years, report, settle }
import ./stars { Star }

const ann = Star.achernar   // Ice.
const bob = Star.hamal      // Ore, 4 light-years from Ann.
const di = Star.procyon     // Spice, 4.
const eve = Star.polaris    // Grain, 5.
const cy = Star.rasalhague  // Ore, 6.

// Everyone has joined, and it's year 400.
fn new_game() -> Galaxy {
  var galaxy = Galaxy.new()
  galaxy.begin(1)
  for star in [ann, bob, di, eve, cy] { settle(edit galaxy, star) }
  galaxy
}

fn pass_to(edit galaxy: Galaxy, year: Year) { pass_years(edit galaxy, year - galaxy.year) }

// ## Autobuild

// Ann is brought 30 ore and 30 spice in year 412, and 30 grain in 415.
fn with_supplies_coming() -> Galaxy {
  var galaxy = new_game()
  for star in [bob, di, eve] {
    enter_all(edit galaxy, ann, ["standing accept 30 {star.good.name} for 1 ice"])
    enter_all(edit galaxy, star, ["ship achernar 30 {star.good.name} for 1 ice"])
  }

  galaxy
}

test "autobuild adds one city a year, from the year that the last good is bought" {
  var galaxy = with_supplies_coming()
  enter_all(edit galaxy, ann, ["autobuild on"])
  for (year, cities, stock) in [
    (414, 1, Stock { ore: 30, ice: 56, spice: 30 }),
    (415, 2, Stock { ore: 20, ice: 47, grain: 20, spice: 20 }),
    (416, 3, Stock { ice: 31 }),
    (417, 3, Stock { ice: 37 }),
  ] {
    pass_to(edit galaxy, year)
    expect galaxy.home(ann).cities == cities and galaxy.home(ann).stock == stock
  }

  for (year, cities) in [(418, 1), (419, 2), (420, 3)] {
    pass_to(edit galaxy, year)
    expect report(galaxy, bob, "telescope achernar")[2] == "cities      {cities}"
  }
}

test "nothing is built if autobuild was never on, or has been turned off" {
  var galaxy = with_supplies_coming()
  if each(false, true) {
    enter_all(edit galaxy, ann, ["autobuild on", "autobuild off"])
  }

  pass_to(edit galaxy, 420)
  expect galaxy.home(ann).cities == 1
}

test "`status` has a last row just while autobuild is on, and either command can be repeated" {
  var galaxy = new_game()
  plain = report(galaxy, ann, "status")
  enter_all(edit galaxy, ann, ["autobuild on", "autobuild on"])
  for muddle in ["autobuild", "autobuild maybe", "autobuild off now"] {
    expect enter(edit galaxy, ann, muddle) == "no: try `autobuild on` or `autobuild off`\n"
  }

  expect report(galaxy, ann, "status") == plain + ["autobuild    on"]
  enter_all(edit galaxy, ann, ["autobuild off", "autobuild off"])
  expect report(galaxy, ann, "status") == plain
}
