// Bellatrix is 4 light-years from Sol.
import random
import ./galaxy { Galaxy }
import ./helpers { enter, enter_all, pass_years, report, settled }
import ./reports

test "a crossing shows once the other letter has arrived, and a reply crosses nothing" {
  var galaxy = settled([:sol, :bellatrix, :naos])
  enter_all(edit galaxy, :sol, ["broadcast Marry me", "greet naos Wish me luck"])
  pass_years(edit galaxy, 3)
  enter_all(edit galaxy, :bellatrix, ["greet sol It's over"])
  pass_years(edit galaxy, 1)
  enter_all(edit galaxy, :bellatrix, ["greet sol Oh"])
  pass_years(edit galaxy, 2)
  before_arrival = report(galaxy, :sol, "chart bellatrix")
  expect not before_arrival.any(line => line.contains("crossed"))

  pass_years(edit galaxy, 2)
  expect report(galaxy, :sol, "chart bellatrix") == [
    "Sol >> Bellatrix is outbound, and << is inbound.",
    "entry  left  due  time runs this way",
    "    1     0    4  >>>>....            greeting  crossed #3",
    "    3     3    7  ..<<<<..            greeting  crossed #1",
    "    4     4    8  ....<<<<            greeting",
    "Whatever left Bellatrix after year 4 hadn't reached you.",
  ]
  expect report(galaxy, :sol, "chart bellatrix 6") == before_arrival
  expect report(galaxy, :sol, "chart bellatrix 9") == ["no: year 9 hasn't come yet"]
}

test "a crossing is found even if the other letter is too old to be drawn" {
  var galaxy = settled([:sol, :bellatrix])
  enter_all(edit galaxy, :sol, ["ship bellatrix 1 grain for 1 ore"])
  for _ in 0..12 {
    enter_all(edit galaxy, :bellatrix, ["greet sol a", "greet sol b"])
    pass_years(edit galaxy, 1)
  }

  pass_years(edit galaxy, 3)
  drawn = report(galaxy, :sol, "chart bellatrix").filter(line => line.contains("greeting"))
  expect drawn.size == 12 and drawn.all(line => line.ends_with("crossed #1"))
  expect drawn[0].trim().starts_with("14 ") and drawn[11].trim().starts_with("25 ")
}

test "a chart with a silent star is the same as with an empty one" {
  expect report(settled([:sol, :vega]), :sol, "chart vega")
    == report(settled([:sol]), :sol, "chart vega")
}

// ## Against a plain model

// A letter between Sol and Bellatrix, as Sol's journal words it.
data Logged { number: Int, is_outbound: Bool, left: Int, due: Int, recorded: Int }

fn number_after(line: Str, mark: Str) -> Int {
  rest = line.cut_text(mark).1 else panic("no `{mark}` in: {line}")
  digits = rest[..rest.bytes.find_where(byte => not byte.is_digit()) else rest.size]
  digits.to_int() else panic("no number after `{mark}` in: {line}")
}

fn logged_letters(galaxy: Galaxy) -> List<Logged> {
  journal = reports.entries(galaxy.journals.page(:sol, 1, galaxy.journals.size(:sol)))
  journal.lines().filter_map(line => {
    (number, recorded) = (number_after(line, "#"), number_after(line, "year "))
    outbound = Logged { number, is_outbound: true, left: recorded, due: recorded + 4, recorded }
    if line.contains("to every star") {
      some(outbound)
    } else if line.contains("to Bellatrix") {
      some(Logged { ..outbound, due: number_after(line, "(due ") })
    } else if line.contains("from Bellatrix") {
      some(Logged {
        ..outbound,
        is_outbound: false,
        left: number_after(line, "(sent "),
        due: recorded,
      })
    } else {
      none
    }
  })
}

// The words of a letter's row, apart from its bar and its kind.
fn expected_row(letter: Logged, known: [Logged]) -> Text {
  passed = known.filter(
    other => other.is_outbound != letter.is_outbound
      and any year in letter.left..letter.due { other.left <= year < other.due }
  )
  var row = "{letter.number} {letter.left} {letter.due}"
  if not passed.is_empty() { row.add(" crossed") }
  for other in passed.first_items(4) { row.add(" #{other.number}") }
  if passed.size > 4 { row.add(" and {passed.size - 4} more") }
  row
}

fn drawn_row(line: Str) -> Text {
  words = line.words().list()
  crossings = words[(words.find("crossed") else words.size)..]
  (words[..3] + crossings).join(" ")
}

test "in any year, the chart has the latest letters, and just the crossings that the journal shows" {
  var dice = random.new(u64(each(0..6))), galaxy = settled([:sol, :bellatrix, :naos])
  for _ in 0..80 {
    for (star, other) in [
      (Star.sol, "bellatrix"),
      (:bellatrix, "sol"),
      (:naos, "sol"),
      (:sol, "naos"),
    ] {
      lines: List<Text> = [
        "greet {other} hi",
        "broadcast hi",
        "ship {other} 1 {star.good.name} for fusion",
        "standing decline",
        "standing cancel 1",
        "",
      ]
      for _ in 0..dice.below(3) { _ = enter(edit galaxy, star, lines[dice.below(lines.size)]) }
    }

    pass_years(edit galaxy, 1)
  }

  logged = logged_letters(galaxy)
  expect logged.size > 3 * letters_shown
  for year in logged[0].recorded..=galaxy.year {
    known = logged.filter(letter => letter.recorded <= year)
    chart = report(galaxy, :sol, "chart bellatrix {year}")
    expect chart[2..chart.size - 1].map(line => drawn_row(line))
      == known.last_items(12).map(letter => expected_row(letter, known))
  }
}
