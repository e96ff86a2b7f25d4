// Bellatrix is 4 light-years from Sol.
import ./helpers { enter_all, pass_years, report, settled }

test "a crossing shows once the other letter has arrived, and a reply crosses nothing" {
  var galaxy = settled([:sol, :bellatrix, :naos])
  enter_all(edit galaxy, :sol, ["broadcast Marry me", "greet naos Wish me luck"])
  pass_years(edit galaxy, 3)
  enter_all(edit galaxy, :bellatrix, ["greet sol It's over"])
  pass_years(edit galaxy, 1)
  enter_all(edit galaxy, :bellatrix, ["greet sol Oh"])
  pass_years(edit galaxy, 2)
  before_arrival = report(galaxy, :sol, "chart bellatrix")
  expect not before_arrival.any(line => line.contains("crossed"))

  pass_years(edit galaxy, 2)
  expect report(galaxy, :sol, "chart bellatrix") == [
    "Sol >> Bellatrix is outbound, and << is inbound.",
    "entry  left  due  time runs this way",
    "    1     0    4  >>>>....            greeting  crossed #3",
    "    3     3    7  ..<<<<..            greeting  crossed #1",
    "    4     4    8  ....<<<<            greeting",
    "Whatever left Bellatrix after year 4 hadn't reached you.",
  ]
  expect report(galaxy, :sol, "chart bellatrix 6") == before_arrival
  expect report(galaxy, :sol, "chart bellatrix 9") == ["no: year 9 hasn't come yet"]
}

test "a crossing is found even if the other letter is too old to be drawn" {
  var galaxy = settled([:sol, :bellatrix])
  enter_all(edit galaxy, :sol, ["ship bellatrix 1 grain for 1 ore"])
  for _ in 0..12 {
    enter_all(edit galaxy, :bellatrix, ["greet sol a", "greet sol b"])
    pass_years(edit galaxy, 1)
  }

  pass_years(edit galaxy, 3)
  drawn = report(galaxy, :sol, "chart bellatrix").filter(line => line.contains("greeting"))
  expect drawn.size == 12 and drawn.all(line => line.ends_with("crossed #1"))
  expect drawn[0].trim().starts_with("14 ") and drawn[11].trim().starts_with("25 ")
}

test "a chart with a silent star is the same as with an empty one" {
  expect report(settled([:sol, :vega]), :sol, "chart vega")
    == report(settled([:sol]), :sol, "chart vega")
}
