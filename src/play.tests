// The game as its players see it. Bellatrix is 4 light-years from Sol, and Naos is 5.
import ./helpers { enter, enter_all, pass_years, report, settle, settled }

// ## Greetings

test "a greeting arrives once, in the year that its distance dictates" {
  var galaxy = settled([:sol, :bellatrix, :naos])
  enter_all(edit galaxy, :sol, ["greet Bellatrix Anyone  there?"])
  expect report(galaxy, :sol, "journal") == [`#1 year 0, to Bellatrix (due 4): "Anyone  there?"`]

  pass_years(edit galaxy, 3)
  expect report(galaxy, :bellatrix, "journal") == []
  for years in [1, 100] {
    pass_years(edit galaxy, years)
    expect report(galaxy, :bellatrix, "journal")
      == [`#1 year 4, from Sol (sent 0): New Sol says "Anyone  there?"`]
  }

  expect report(galaxy, :naos, "journal") == []
}

test "a broadcast reaches each star in its own year, even one that was settled meanwhile" {
  var galaxy = settled([:sol, :bellatrix])
  enter_all(edit galaxy, :sol, ["broadcast Hello"])
  pass_years(edit galaxy, 4)
  settle(edit galaxy, :naos)
  pass_years(edit galaxy, 60)

  expect report(galaxy, :sol, "journal") == [`#1 year 0, to every star: "Hello"`]
  expect report(galaxy, :bellatrix, "journal")
    == [`#1 year 4, from Sol (sent 0): New Sol says "Hello"`]
  expect report(galaxy, :naos, "journal") == [`#1 year 5, from Sol (sent 0): New Sol says "Hello"`]
}

test "the transmitter sends five messages a year, and none to its own star" {
  var galaxy = settled([:sol])
  expect enter(edit galaxy, :sol, "greet sol hi") == "no: that's your own star\n"
  for _ in 0..5 { enter_all(edit galaxy, :sol, ["greet vega hi"]) }
  expect enter(edit galaxy, :sol, "broadcast hi").starts_with("no: the transmitter")
  pass_years(edit galaxy, 1)
  enter_all(edit galaxy, :sol, ["broadcast hi"])
}

test "the journal shows its latest page, or the one that's asked for" {
  var galaxy = settled([:sol])
  for _ in 0..30 {
    enter_all(edit galaxy, :sol, ["greet vega hi"])
    pass_years(edit galaxy, 1)
  }

  (line, first, size) = each(("journal", 11, 20), ("journal 2", 2, 20), ("journal #29", 29, 2))
  page = report(galaxy, :sol, line)
  expect page[0].starts_with("#{first} ") and page.size == size
}
