// The correspondence chart, which shows the letters between two stars and which of them crossed.
// It's drawn from one star's journal, so a letter that's still coming isn't on it.
import unicode
import ./journal { Journals, Passage }
import ./letters { Content, Letter }
import ./stars { Star, Year, distance }

const letters_shown = 12
const crossings_shown = 4  // For each letter. Any others are counted.

// Two letters cross if they pass each other in space. One that leaves in the year that the other
// arrives could be its reply, so those don't.
pub fn have_crossed(a: Letter, b: Letter) -> Bool {
  a.from == b.to and a.to == b.from and a.left < b.arrives() and b.left < a.arrives()
}

// Letters in opposite directions have crossed exactly if they were ever in flight together.
pub proof fn crossing_is_meeting(a: Letter, b: Letter, year: Year) {
  require a.from == b.to and a.to == b.from and distance(a.from, a.to) > 0

  claim if a.left <= year < a.arrives() and b.left <= year < b.arrives() { have_crossed(a, b) }
  claim if have_crossed(a, b) { max(a.left, b.left) < min(a.arrives(), b.arrives()) }
}

// Draws the latest letters, as the chart stood at the end of `year`.
pub fn draw(journals: Journals, home: Star, other: Star, year: Year) -> Text {
  shown = journals.latest_with(home, other, year, letters_shown)
  first_left = shown.map(passage => passage.letter.left).min()
    else return "Nothing has passed between you and {other.title()}, as far as you know.\n"

  // A letter on the chart may have crossed one that's too old to be drawn.
  since = first_left - letters.longest_voyage(home, other)
  candidates = journals.all_with(home, other, since, year)

  // The axis has a step for each year in which something happened, so bars overlap only if their
  // letters were in flight together.
  var axis = Set.of(shown.map(it => it.letter.left) + shown.map(it => it.letter.arrives())).keys()
  axis.sort()

  var rows: List<List<Text>> = [["entry", "left", "due", "time runs this way", "", ""]]
  for Passage { number, letter } in shown {
    crossed = candidates.filter_map(it => if have_crossed(letter, it.letter) {
      some(it.number)
    } else {
      none
    })

    rows.push([
      "{number}",
      "{letter.left}",
      "{letter.arrives()}",
      bar(letter, axis, if letter.from == home { ">>" } else { "<<" }),
      kind(letter.content),
      list_crossings(crossed),
    ])
  }

  "{home.title()} >> {other.title()} is outbound, and << is inbound.\n"
    + unicode.format_table(rows, [:right, :right, :right])
    + "Whatever left {other.title()} after year {year - distance(home, other)} hadn't reached you.\n"
}

fn bar(letter: Letter, axis: [Year], arrows: Str) -> Text {
  steps = axis[..axis.size - 1]
  steps.map(year => if letter.left <= year < letter.arrives() { arrows } else { ".." }).join("")
}

fn kind(content: Content) -> Str {
  match content {
    :greeting(_, _) => "greeting"
    :offer(offer) => if offer.ship is none { "offer" } else { "ship" }
    :answer(_, _) => "answer"
    :homecoming(_, _) => "returning ship"
  }
}

fn list_crossings(numbers: [Int]) -> Text {
  if numbers.is_empty() { return "" }
  listed = numbers.first_items(crossings_shown).map(number => "#{number}").join(" ")
  others = numbers.size - crossings_shown
  if others > 0 { "crossed {listed} and {others} more" } else { "crossed {listed}" }
}
