// The game as its players see it. Bellatrix is 4 light-years from Sol, and Naos is 5.
import ./goods
import ./helpers { enter, enter_all, pass_years, report, settle, settled }
import ./stars { Star, distance }

// ## Greetings

test "a greeting arrives once, in the year that its distance dictates" {
  var galaxy = settled([:sol, :bellatrix, :naos])
  enter_all(edit galaxy, :sol, ["greet Bellatrix Anyone  there?"])
  expect report(galaxy, :sol, "journal") == [`#1 year 0, to Bellatrix (due 4): "Anyone  there?"`]

  pass_years(edit galaxy, 3)
  expect report(galaxy, :bellatrix, "journal") == []
  for years in [1, 100] {
    pass_years(edit galaxy, years)
    expect report(galaxy, :bellatrix, "journal")
      == [`#1 year 4, from Sol (sent 0): New Sol says "Anyone  there?"`]
  }

  expect report(galaxy, :naos, "journal") == []
}

test "a broadcast reaches each star in its own year, even one that was settled meanwhile" {
  var galaxy = settled([:sol, :bellatrix])
  enter_all(edit galaxy, :sol, ["broadcast Hello"])
  pass_years(edit galaxy, 4)
  settle(edit galaxy, :naos)
  pass_years(edit galaxy, 60)

  expect report(galaxy, :sol, "journal") == [`#1 year 0, to every star: "Hello"`]
  expect report(galaxy, :bellatrix, "journal")
    == [`#1 year 4, from Sol (sent 0): New Sol says "Hello"`]
  expect report(galaxy, :naos, "journal") == [`#1 year 5, from Sol (sent 0): New Sol says "Hello"`]
}

test "the transmitter sends five messages a year, and none to its own star" {
  var galaxy = settled([:sol])
  expect enter(edit galaxy, :sol, "greet sol hi") == "no: that's your own star\n"
  for _ in 0..5 { enter_all(edit galaxy, :sol, ["greet vega hi"]) }
  expect enter(edit galaxy, :sol, "broadcast hi").starts_with("no: the transmitter")
  pass_years(edit galaxy, 1)
  enter_all(edit galaxy, :sol, ["broadcast hi"])
}

test "broadcasts are five years apart" {
  var galaxy = settled([:sol])
  enter_all(edit galaxy, :sol, ["broadcast hi", "greet vega hi"])
  pass_years(edit galaxy, 4)
  expect enter(edit galaxy, :sol, "broadcast hi") == "no: you can broadcast again in 1 year\n"
  pass_years(edit galaxy, 1)
  enter_all(edit galaxy, :sol, ["broadcast hi"])
}

test "the journal shows its latest page, or the one that's asked for" {
  var galaxy = settled([:sol])
  for _ in 0..30 {
    enter_all(edit galaxy, :sol, ["greet vega hi"])
    pass_years(edit galaxy, 1)
  }

  (line, first, size) = each(("journal", 11, 20), ("journal 2", 2, 20), ("journal #29", 29, 2))
  page = report(galaxy, :sol, line)
  expect page[0].starts_with("#{first} ") and page.size == size
}

// ## The telescope

test "a new settlement can't be seen until its light arrives" {
  var galaxy = settled([:sol, :bellatrix])
  pass_years(edit galaxy, 3)
  expect report(galaxy, :sol, "telescope bellatrix")
    == ["Bellatrix, a star of ore 4 light-years away, as it was in year -1:", "nobody lived there"]
  pass_years(edit galaxy, 1)
  expect report(galaxy, :sol, "telescope bellatrix")[1] == "settlement  New Bellatrix"
  expect report(galaxy, :sol, "telescope")[..3] == [
    "star        light-years  good   as of  cities  inventions  settlement",
    "Sol                   0  grain      4       1           0  New Sol",
    "Bellatrix             4  ore        0       1           0  New Bellatrix",
  ]
}

test "every star sees every other exactly as it was when the light left" {
  var galaxy = settled(Star.all)
  for year in 0..70 {
    for star in Star.all { galaxy.obey(star, :rename("{star.name} {year}")) }
    pass_years(edit galaxy, 1)
  }

  for observer in Star.all {
    for star in Star.all.filter(other => other != observer) {
      expect galaxy.observe(observer, star).portrait?.name
        == "{star.name} {70 - distance(observer, star)}"
    }
  }
}

test "two rivals can each be ahead in their own scores" {
  var galaxy = settled([:sol, :bellatrix])
  pass_years(edit galaxy, 10)
  enter_all(edit galaxy, :sol, ["invent genetics"])
  enter_all(edit galaxy, :bellatrix, ["invent robotics"])
  pass_years(edit galaxy, 3)
  expect report(galaxy, :sol, "scores")[1..]
    == ["   15  Sol           13  New Sol", "   10  Bellatrix      9  New Bellatrix"]
  expect report(galaxy, :bellatrix, "scores")[1..]
    == ["   15  Bellatrix     13  New Bellatrix", "   10  Sol            9  New Sol"]
}

// ## Swapping inventions

// In year 0, Sol knows genetics and has offered it for Bellatrix's robotics.
fn with_offer_sent() -> Galaxy {
  var galaxy = settled([:sol, :bellatrix])
  enter_all(edit galaxy, :bellatrix, ["invent robotics"])
  enter_all(edit galaxy, :sol, ["invent genetics", "offer bellatrix genetics for robotics"])
  galaxy
}

fn latest_entry(galaxy: Galaxy, star: Star) -> Text {
  report(galaxy, star, "journal").last() else panic("the journal is empty")
}

test "whoever accepts learns at once, and the sender when the answer arrives" {
  var galaxy = with_offer_sent()
  pass_years(edit galaxy, 4)
  expect latest_entry(galaxy, :bellatrix).ends_with("they offer genetics for robotics (`accept 1`)")
  expect report(galaxy, :bellatrix, "offers")[1] == "    1  Sol   genetics  robotics  34"
  enter_all(edit galaxy, :bellatrix, ["accept 1"])
  expect galaxy.home(:bellatrix).inventions == [:robotics, :genetics]
  expect enter(edit galaxy, :bellatrix, "accept 1").starts_with("no: no offer")

  pass_years(edit galaxy, 3)
  expect galaxy.home(:sol).inventions == [:genetics]
  pass_years(edit galaxy, 1)
  expect galaxy.home(:sol).inventions == [:genetics, :robotics]
  expect latest_entry(galaxy, :sol)
    == "#2 year 8, from Bellatrix (sent 4): your offer of genetics for robotics is accepted"
}

test "an offer that's on its way is refused just like one that was never made" {
  var galaxy = with_offer_sent(), quiet = settled([:bellatrix])
  pass_years(edit galaxy, 3)
  expect enter(edit galaxy, :bellatrix, "accept 1") == enter(edit quiet, :bellatrix, "accept 1")
}

test "an offer that's declined or left to lapse teaches nobody" {
  var galaxy = with_offer_sent()
  pass_years(edit galaxy, 33)
  (line, ending) = each(("decline 1", "is declined"), ("", "has lapsed"))
  enter_all(edit galaxy, :bellatrix, [line])
  pass_years(edit galaxy, 1)
  expect enter(edit galaxy, :bellatrix, "accept 1").starts_with("no: no offer")

  pass_years(edit galaxy, 4)
  expect latest_entry(galaxy, :sol).ends_with(ending)
  expect galaxy.home(:sol).inventions == [:genetics]
  expect galaxy.home(:bellatrix).inventions == [:robotics]
}

test "nobody can offer or pay with an invention that they don't know" {
  var galaxy = with_offer_sent()
  expect enter(edit galaxy, :sol, "offer naos fusion for alchemy") == "no: you don't have fusion\n"
  enter_all(edit galaxy, :sol, ["offer bellatrix genetics for fusion"])
  pass_years(edit galaxy, 4)
  expect enter(edit galaxy, :bellatrix, "accept 2") == "no: you don't have fusion\n"
}

// ## Ships

test "a ship is slower than light, and the news of its sale gets home before it does" {
  var galaxy = settled([:sol, :bellatrix])
  enter_all(edit galaxy, :sol, ["ship bellatrix 20 grain for 15 ore"])
  expect galaxy.home(:sol).stock.grain == 10
  pass_years(edit galaxy, 12)
  enter_all(edit galaxy, :bellatrix, ["accept 1"])
  expect galaxy.home(:bellatrix).stock == goods.Stock { grain: 20, ore: 30 + 24 - 15 }

  pass_years(edit galaxy, 11)
  expect galaxy.home(:sol).stock.ore == 0
  pass_years(edit galaxy, 1)
  expect galaxy.home(:sol).stock.ore == 15
  expect report(galaxy, :sol, "journal") == [
    "#1 year 0, to Bellatrix (due 12): your ship will offer 20 grain for 15 ore",
    "#2 year 16, from Bellatrix (sent 12): your offer of 20 grain for 15 ore is accepted",
    "#3 year 24, from Bellatrix (sent 12): your ship is home with 15 ore",
  ]
}

test "a ship brings its cargo back from an empty star, or one that never answers" {
  (other, years) = each((Star.vega, 24), (Star.bellatrix, 54))
  var galaxy = settled([:sol, other])
  enter_all(edit galaxy, :sol, ["ship bellatrix 20 grain for 15 ore"])
  pass_years(edit galaxy, years)
  expect latest_entry(galaxy, :sol).ends_with("your ship is home with 20 grain")
  expect galaxy.home(:sol).stock.grain == 30 + 2 * years and galaxy.home(:sol).ships_away() == 0
}

test "an invention that's bought with goods comes home by light" {
  var galaxy = with_offer_sent()
  enter_all(edit galaxy, :sol, ["ship bellatrix 10 grain for robotics"])
  pass_years(edit galaxy, 12)
  enter_all(edit galaxy, :bellatrix, ["accept 2"])
  pass_years(edit galaxy, 4)
  expect galaxy.home(:sol).inventions.has(:robotics) and galaxy.home(:sol).ships_away() == 1
}

test "a ship needs its cargo, and a place in the fleet" {
  var galaxy = settled([:sol])
  expect enter(edit galaxy, :sol, "ship vega 31 grain for 1 ore") == "no: you don't have 31 grain\n"
  for _ in 0..3 {
    enter_all(edit galaxy, :sol, ["ship vega 1 grain for 1 ore"])
  }

  expect enter(edit galaxy, :sol, "ship vega 1 grain for 1 ore")
    == "no: all of your ships are away\n"
  expect galaxy.home(:sol).stock.grain == 27
}

// ## Standing instructions

test "an instruction answers in the year that an offer arrives" {
  var galaxy = with_offer_sent()
  enter_all(edit galaxy, :bellatrix, ["standing accept any for any"])
  pass_years(edit galaxy, 8)
  expect latest_entry(galaxy, :sol)
    == "#2 year 8, from Bellatrix (sent 4): your offer of genetics for robotics is accepted"
}

test "a ship is judged by the instructions that it finds, and not those that its owner saw" {
  var galaxy = settled([:sol, :bellatrix])
  enter_all(edit galaxy, :bellatrix, ["standing accept 1 grain for 1 ore"])
  pass_years(edit galaxy, 10)
  enter_all(edit galaxy, :bellatrix, ["standing cancel 1", "standing decline"])
  expect report(galaxy, :sol, "telescope bellatrix").last()
    == "would       accept 1 grain for 1 ore"

  enter_all(edit galaxy, :sol, ["ship bellatrix 20 grain for 20 ore"])
  pass_years(edit galaxy, 16)
  expect latest_entry(galaxy, :sol).ends_with("is declined")
}

test "two ships that arrive together can't both be paid from the same goods" {
  var galaxy = settled([:sol, :bellatrix])
  enter_all(edit galaxy, :bellatrix, ["standing accept 1 grain for 4 ore keep 10"])
  for _ in 0..2 {
    enter_all(edit galaxy, :sol, ["ship bellatrix 10 grain for 40 ore"])
  }

  pass_years(edit galaxy, 12)
  expect galaxy.home(:bellatrix).stock == goods.Stock { ore: 14, grain: 10 }
  pass_years(edit galaxy, 18)  // The second waits for the harvest.
  expect galaxy.home(:bellatrix).stock == goods.Stock { ore: 10, grain: 20 }
}

test "when there's only enough for one, the older offer is accepted" {
  var galaxy = settled([:sol, :bellatrix])
  for grain in [10, 20] {
    enter_all(edit galaxy, :sol, ["ship bellatrix {grain} grain for 40 ore"])
    pass_years(edit galaxy, 1)
  }

  pass_years(edit galaxy, 11)
  enter_all(edit galaxy, :bellatrix, ["standing accept 1 grain for 4 ore"])
  pass_years(edit galaxy, 1)
  expect galaxy.home(:bellatrix).stock == goods.Stock { ore: 30 + 28 - 40, grain: 10 }
}

// Dee has a full store of 200 ice at Achernar. A ship with 10 ice reaches her next year.
fn with_ice_for_ice(instruction: Str, price: Int) -> Galaxy {
  sender = Star.all.filter(star => star.good is :ice and star != :achernar)[0]
  var galaxy = settled([:achernar, sender])
  pass_years(edit galaxy, 100)
  enter_all(edit galaxy, :achernar, ["standing {instruction}"])
  enter_all(edit galaxy, sender, ["ship achernar 10 ice for {price} ice"])
  pass_years(edit galaxy, 3 * distance(sender, :achernar) - 1)
  galaxy
}

test "`keep` counts what the ship brings" {
  var galaxy = with_ice_for_ice("accept 10 ice for 5 ice keep {each(200, 205)}", 5)
  expect galaxy.home(:achernar).stock.ice == 200
  pass_years(edit galaxy, 1)
  expect galaxy.home(:achernar).stock.ice == 205
}

test "what the ship brings can't pay its price, or stand in for more than it is" {
  (instruction, price) =
    each(("accept 10 ice for 5 ice keep 206", 5), ("accept 1 ice for 100 ice keep 1", 201))
  var galaxy = with_ice_for_ice(instruction, price)
  pass_years(edit galaxy, 30)
  expect galaxy.home(:achernar).pending.size == 1
  pass_years(edit galaxy, 1)
  entries = report(galaxy, :achernar, "journal")
  expect entries[1].ends_with("has lapsed") and entries[2].ends_with("leaves with 10 ice")
  expect galaxy.home(:achernar).stock.ice == 200
}

test "instructions are listed as they were typed, and a muddled one isn't guessed at" {
  var galaxy = settled([:sol])
  rule =
    each("accept 2 ice for 3 grain keep 50 from Vega", "accept fusion for any", "decline from Naos")
  enter_all(edit galaxy, :sol, ["standing {rule}"])
  for muddle in [
    "accept",
    "accept for",
    "accept any for any keep 5",
    "decline vega",
    "decline from",
    "cancel 0",
    "cancel 2",
  ] {
    expect enter(edit galaxy, :sol, "standing {muddle}").starts_with("no: ")
  }

  expect report(galaxy, :sol, "standing") == ["1. {rule}"]
}

test "`standing cancel` removes the instruction with that number, and the later ones move up" {
  var galaxy = settled([:sol])
  for rule in ["accept 1 ore for 1 ice", "accept 2 grain for 1 ice", "decline"] {
    enter_all(edit galaxy, :sol, ["standing {rule}"])
  }

  enter_all(edit galaxy, :sol, ["standing cancel 2"])
  expect report(galaxy, :sol, "standing") == ["1. accept 1 ore for 1 ice", "2. decline"]
  enter_all(edit galaxy, :sol, ["standing cancel 2"])
  expect report(galaxy, :sol, "standing") == ["1. accept 1 ore for 1 ice"]
}

test "an instruction's `keep` is from 1 to a million" {
  var galaxy = settled([:sol])
  line = "standing accept 2 ice for 3 ore keep"
  expect enter(edit galaxy, :sol, "{line} {each(1, 1_000_000)}") == "ok, year 0\n"
  expect enter(edit galaxy, :sol, "{line} {each(0, 1_000_001)}")
    == "no: an amount is from 1 to 1000000\n"
}
