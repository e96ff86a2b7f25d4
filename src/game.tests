// One game between Ann and Bo, from year 400 to 496, with the exact words of her reports.
import sha256
import ./galaxy { Galaxy }
import ./helpers { ann, bob, enter, enter_all, new_game, pass_to, report }
import ./stars { Star, Year }

// Each function plays the game one stage further. The seed only decides the old colonies' history.
fn after_inventing(seed: u64 = 1) -> Galaxy {
  var galaxy = new_game([], seed)
  galaxy.found(ann, "Ann", sha256.sha256("Ann"))
  galaxy.found(bob, "Bo", sha256.sha256("Bo"))
  enter_all(edit galaxy, ann, ["invent cryonics"])
  galaxy
}

fn with_two_ships_waiting(seed: u64 = 1) -> Galaxy {
  var galaxy = after_inventing(seed)
  enter_all(edit galaxy, ann, ["ship sol 1 ice for 1000 ore", "offer hamal cryonics for robotics"])
  enter_all(edit galaxy, bob, [
    "ship achernar 10 ore for 5 ice",
    "ship achernar 10 ore for 500 ice",
  ])
  pass_to(edit galaxy, 412)
  galaxy
}

fn after_answering(seed: u64 = 1) -> Galaxy {
  var galaxy = with_two_ships_waiting(seed)
  for line in ["accept #3", "decline #4"] {
    expect enter(edit galaxy, ann, line) == "ok, year 412\n"
  }

  galaxy
}

fn after_learning_ramjets(seed: u64 = 1) -> Galaxy {
  var galaxy = after_answering(seed)
  pass_to(edit galaxy, 428)
  expect enter(edit galaxy, ann, "invent ramjets") == "ok, year 428\n"
  galaxy
}

test "`inventions` says what each one does, and how I can get it" {
  rows = report(after_inventing(), ann, "inventions")
  expected: List<Text> = [
    "robotics      each city harvests 1 more a year  trade for it; ore stars invent it for 20",
    "cryonics      200 more storage                  known",
    "ramjets       faster ships                      invent it for 60 ice",
    "hibernation   2 more ships                      trade for it; grain stars invent it for 150",
  ]
  expect rows.size == 12 and rows.filter(row => expected.has(row)) == expected
}

test "`telescope` has every star once, from my own to the farthest" {
  lines = report(after_inventing(), ann, "telescope")
  expect lines[0].starts_with("star  ") and lines.size == 1 + 60
  titles = lines[1..].map(line => Text(line.cut(' ').0))
  expect titles.sorted() == Star.all.map(star => star.title()).sorted()
  expect titles[..3] == ["Achernar", "Hamal", "Procyon"]
  expect lines[60].words().list() == ["Sadr", "31", "grain", "369"]
}

test "`offers` lists those that wait and marks a price that I lack, until I've answered them" {
  expect report(with_two_ships_waiting(), ann, "offers") == [
    "offer  from   you get  you pay                   lapses in year",
    "    3  Hamal  10 ore   5 ice                     442",
    "    4  Hamal  10 ore   500 ice (which you lack)  442",
  ]
  expect report(after_answering(), ann, "offers") == ["No offers are waiting."]
}

test "the chart draws offers, ships, answers and returning ships, and nothing with my own star" {
  var galaxy = after_answering()
  pass_to(edit galaxy, 424)
  expect report(galaxy, ann, "chart hamal") == [
    "Achernar >> Hamal is outbound, and << is inbound.",
    "entry  left  due  time runs this way",
    "    2   400  404  >>......            offer           crossed #3 #4",
    "    3   400  412  <<<<....            ship            crossed #2",
    "    4   400  412  <<<<....            ship            crossed #2",
    "    5   412  416  ....>>..            answer",
    "    6   412  424  ....>>>>            returning ship",
    "    7   412  416  ....>>..            answer",
    "    8   412  424  ....>>>>            returning ship",
    "Whatever left Hamal after year 420 hadn't reached you.",
  ]
  expect report(galaxy, ann, "chart achernar")
    == ["Nothing has passed between you and Achernar, as far as you know."]
}

test "`journal` takes a number before its first entry or after its last" {
  var galaxy = after_answering()
  pass_to(edit galaxy, 424)
  expect report(galaxy, ann, "journal 0").map(line => Text(line.cut(' ').0))
    == ["#1", "#2", "#3", "#4", "#5", "#6", "#7", "#8"]
  expect enter(edit galaxy, ann, "journal 99") == "ok, year 424\n"
}

test "an invention waits for the harvest that pays for it, and `status` then shows its effect" {
  var galaxy = after_answering()
  pass_to(edit galaxy, 427)
  expect enter(edit galaxy, ann, "invent ramjets")
    == "no: that takes 60 ice, which you don't have\n"
  expect report(after_learning_ramjets(), ann, "status") == [
    "settlement   Ann at Achernar",
    "cities       1, and the next takes 10 of every good",
    "harvest      2 ice a year, up to 400",
    "stock        10 ore, 0 ice, 0 grain, 0 spice",
    "inventions   cryonics, ramjets",
    "ships        2 of 3 at home",
    "ships' pace  2.5 years a light-year",
    "offers       0 waiting",
  ]
}

test "whatever its government, an old colony answers my ship and sends it home" {
  var governments = Set<Text>(), outcomes = Set<Text>()
  for seed in 0..8 {
    var galaxy = after_learning_ramjets(u64(seed))
    expect report(galaxy, ann, "ships") == ["Sol 1 ice for 1000 ore, left 400: outbound, due 433"]
    pass_to(edit galaxy, 433)
    governments.add(galaxy.home(:sol).name)

    pass_to(edit galaxy, 496)
    from_sol = report(galaxy, ann, "journal 1").filter(line => line.contains(", from Sol "))
    expect from_sol.size == 2
    sent = year_sent(from_sol[0])
    outcome = from_sol[0].cut_text("your offer of 1 ice for 1000 ore ").1 else panic("no answer")
    outcomes.add(outcome)
    expect from_sol[1].ends_with(
      " year {sent + 33}, from Sol (sent {sent}): your ship is home with 1 ice"
    )
    expect report(galaxy, ann, "status").has("ships        3 of 3 at home")
  }

  expect governments.size == 6  // That's every kind.
  expect outcomes.keys().sorted() == ["has lapsed", "is declined"]
}

fn year_sent(entry: Str) -> Year {
  entry.cut_text("(sent ").1?.cut(')').0.to_int() else panic("no year in: {entry}")
}
