import ./galaxy { Galaxy }
import ./helpers { enter_all, new_game, pass_years, report }
import ./words

// Sol is an old colony here, and Bellatrix is 4 light-years from it.
fn with_newcomer(seed: u64) -> Galaxy { new_game([:bellatrix], seed) }

test "the first player can already see every old colony, and each has terms" {
  galaxy = with_newcomer(each(u64(1), u64(2), u64(3)))
  for star in old_colonies {
    expect galaxy.observe(:bellatrix, star).portrait is some(seen)
      and not seen.instructions.is_empty()
    expect not galaxy.free_stars().has(star)
  }
}

test "a colony answers a greeting, and after its fall it writes once more and then leaves off" {
  var galaxy = with_newcomer(each(u64(1), u64(2), u64(3)))
  enter_all(edit galaxy, :bellatrix, ["greet sol Hello"])
  pass_years(edit galaxy, 9)
  expect report(galaxy, :bellatrix, "journal")[1].contains(" of Sol says ")

  pass_years(edit galaxy, longest_reign + 60)
  journal = report(galaxy, :bellatrix, "journal")
  expect journal.count(line => line.contains("has fallen")) == 1
  pass_years(edit galaxy, 2 * longest_reign)
  expect report(galaxy, :bellatrix, "journal") == journal
}

test "a colony goes through every regime, and loses its inventions in its ruin" {
  var government = Government(7), home = Settlement(:sol, "Sol"), seen = Set<Regime>()
  for year in 0..5_000 {
    is_upheaval = year >= government.falls
    _ = government.rule(edit home, year, [])
    if is_upheaval and government.regime is :ruins {
      expect home.cities == 1 and home.name == "Ruins of Sol"
      expect home.inventions == []
    }

    expect home.instructions == government.policy(:sol)
    _ = home.begin_year(year)
    seen.add(government.regime)
  }

  expect seen.size == Regime.all.size
}

test "every colony's name fits" {
  for star in old_colonies {
    expect Regime.all.all(regime => words.Name.of("{regime.title} of {star.title()}") is not none)
  }
}

// Each caller greets Sol in a year of its own. Returns the stars that are then told of its fall.
fn told_of_fall(callers: [Star]) -> List<Star> {
  var government = Government { ..Government(7), falls: callers.size }
  var home = Settlement(:sol, "Sol")
  for year, caller in callers {
    greeting = Letter { from: caller, to: :sol, left: 0, content: :greeting("Ann", "Hello") }
    _ = government.rule(edit home, year, [greeting])
    _ = home.begin_year(year)
  }

  government.rule(edit home, callers.size, [])
    .filter_map(sent => if sent.content is :greeting(_, _) { sent.to } else { none })
}

test "a star that greeted a colony first, and again last, hears of its fall" {
  expect told_of_fall([:vega, :naos, :izar, :maia, :vega]) == [:izar, :maia, :vega]
}

type Caller = Int where 0 <= it < 6

test "whoever greets a colony and however often, its last three callers hear of its fall" (
  calls: List<Caller>,
) {
  neighbors: [Star; 6] = [:vega, :naos, :izar, :maia, :rigel, :spica]
  callers = calls.map(at => neighbors[at])
  latest_first = Set.of(callers.reversed()).keys()
  expect told_of_fall(callers) == latest_first.first_items(3).reversed()
}
