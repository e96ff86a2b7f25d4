// The list of ships, as players see it.
import ./galaxy { Galaxy }
import ./helpers { ann, bob, buy, cy, enter, enter_all, eve, new_game, pass_to, report, settle }

const all_but_di = [ann, bob, eve, cy]  // This leaves Procyon empty.
const at_home = "All your ships are at home."

// Waits for a year, and checks Ann's whole reply then.
fn expect_list(edit galaxy: Galaxy, year: Year, lines: [Str]) {
  pass_to(edit galaxy, year)
  expect enter(edit galaxy, ann, "ships") == "{lines.join("\n")}\nok, year {year}\n"
}

test "a ship that's sold is homebound from the year that I hear of it, until it's home" {
  var galaxy = new_game()
  expect_list(edit galaxy, 400, [at_home])
  enter_all(edit galaxy, bob, [buy])
  enter_all(edit galaxy, ann, ["ship hamal 5 ice for 20 ore"])
  for year in 400..=423 {
    stage = match year {
      400..=411 => "outbound, due 412"
      412..=415 => "awaiting an answer"
      else => "homebound with 20 ore, due 424"
    }

    expect_list(edit galaxy, year, ["Hamal 5 ice for 20 ore, left 400: {stage}"])
  }

  expect_list(edit galaxy, 424, [at_home])
}

test "a ship waits until its offer lapses, and isn't on its host's list" {
  var galaxy = new_game()
  enter_all(edit galaxy, ann, ["ship hamal 5 ice for 20 ore"])
  for year in [412, 430, 445] {
    expect_list(edit galaxy, year, ["Hamal 5 ice for 20 ore, left 400: awaiting an answer"])
    expect report(galaxy, bob, "ships") == [at_home]
  }

  for year in [446, 450] {
    expect_list(edit galaxy, year, [
      "Hamal 5 ice for 20 ore, left 400: homebound with 5 ice, due 454",
    ])
  }
}

test "a ship brings its cargo back from an empty star" {
  var galaxy = new_game(all_but_di)
  enter_all(edit galaxy, ann, ["ship procyon 5 ice for 20 spice"])
  expect_list(edit galaxy, 415, ["Procyon 5 ice for 20 spice, left 400: awaiting an answer"])
  expect_list(edit galaxy, 420, [
    "Procyon 5 ice for 20 spice, left 400: homebound with 5 ice, due 424",
  ])
}

test "two ships with the same terms each go by their own answer" {
  var galaxy = new_game()
  for year in [400, 401] {
    pass_to(edit galaxy, year)
    enter_all(edit galaxy, ann, ["ship hamal 5 ice for 20 ore"])
  }

  pass_to(edit galaxy, 415)
  enter_all(edit galaxy, bob, ["accept 2"])
  first = "Hamal 5 ice for 20 ore, left 400: awaiting an answer"
  expect_list(edit galaxy, 425, [
    first,
    "Hamal 5 ice for 20 ore, left 401: homebound with 20 ore, due 427",
  ])
  expect_list(edit galaxy, 427, [first])
}

test "a ship that buys an invention comes home with an empty hold" {
  var galaxy = new_game()
  enter_all(edit galaxy, bob, ["invent robotics", "standing accept 5 ice for robotics"])
  enter_all(edit galaxy, ann, ["ship hamal 5 ice for robotics"])
  expect_list(edit galaxy, 420, [
    "Hamal 5 ice for robotics, left 400: homebound with an empty hold, due 424",
  ])
}

test "so does one that fails to sell an invention, and an offer by light isn't listed" {
  var galaxy = new_game()
  enter_all(edit galaxy, bob, ["standing decline"])
  enter_all(edit galaxy, ann, [
    "invent cryonics",
    "ship hamal cryonics for robotics",
    "offer hamal cryonics for robotics",
  ])
  expect_list(edit galaxy, 408, ["Hamal cryonics for robotics, left 400: outbound, due 412"])
  expect_list(edit galaxy, 416, [
    "Hamal cryonics for robotics, left 400: homebound with an empty hold, due 424",
  ])
}

test "a ship keeps the pace that it left with" {
  var galaxy = new_game()
  enter_all(edit galaxy, cy, [buy])
  enter_all(edit galaxy, ann, ["ship rasalhague 5 ice for 20 ore"])
  pass_to(edit galaxy, 418)
  enter_all(edit galaxy, ann, ["invent ramjets"])
  pass_to(edit galaxy, 419)
  enter_all(edit galaxy, ann, ["ship polaris 2 ice for 8 grain"])
  expect_list(edit galaxy, 430, [
    "Rasalhague 5 ice for 20 ore, left 400: homebound with 20 ore, due 436",
    "Polaris 2 ice for 8 grain, left 419: outbound, due 432",
  ])
}

test "a route's ship is listed, even once the route is cancelled" {
  var galaxy = new_game()
  enter_all(edit galaxy, bob, [buy])
  enter_all(edit galaxy, ann, ["route hamal 5 ice for 20 ore"])
  expect_list(edit galaxy, 403, [at_home])
  line = "Hamal 5 ice for 20 ore, left 404: outbound, due 416"
  expect_list(edit galaxy, 404, [line])
  pass_to(edit galaxy, 405)
  enter_all(edit galaxy, ann, ["route cancel 1"])
  expect_list(edit galaxy, 410, [line])
  expect_list(edit galaxy, 428, [at_home])
}

test "`ships` takes no star, and doesn't list a ship that was refused" {
  var galaxy = new_game()
  for line in ["ships hamal", "ship hamal 900 ice for 1 ore"] {
    expect enter(edit galaxy, ann, line).starts_with("no: ")
  }

  expect_list(edit galaxy, 400, [at_home])
  expect enter(edit galaxy, ann, "help").contains("\n  ships  ")
}

test "whatever becomes of my ship, the list is the same until the light of it arrives" {
  var quiet = new_game(all_but_di)
  enter_all(edit quiet, ann, ["ship procyon 5 ice for 20 spice"])
  var other = copy quiet
  pass_to(edit quiet, 411)
  pass_to(edit other, 411)

  // It finds a host who does nothing, or else one who answers, or nobody.
  settle(edit quiet, :procyon)
  if each(none, some("standing accept 1 ice for 4 spice"), some("standing decline")) is some(line) {
    settle(edit other, :procyon)
    enter_all(edit other, :procyon, [line])
  }

  for year in 412..=416 {
    pass_to(edit quiet, year)
    pass_to(edit other, year)
    expect (report(quiet, ann, "ships") == report(other, ann, "ships")) == (year < 416)
  }
}
