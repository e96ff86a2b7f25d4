// The text that a player reads. Each report is made only from what's passed to it.
import unicode
import ./goods { Effect, Good, Invention }
import ./journal { Entry, Numbered }
import ./letters { Content, Letter }
import ./settlement { Settlement }

table describe_effect(effect: Effect) -> Str {
  :harvest => "each city harvests 1 more a year"
  :storage => "200 more storage"
  :fleet   => "2 more ships"
  :drive   => "faster ships"
}

fn list_inventions(inventions: [Invention]) -> Text {
  if inventions.is_empty() { "none" } else { inventions.map(known => known.name).join(", ") }
}

pub fn status(home: Settlement) -> Text {
  stock = Good.all.map(good => "{home.stock.amount(good)} {good.name}").join(", ")
  unicode.format_table(
    [
      ["settlement", "{home.name} at {home.star.title()}"],
      ["cities", "{home.cities}, and the next takes {home.city_cost()} of every good"],
      ["harvest", "{home.yearly_harvest()} {home.star.good.name} a year, up to {home.storage()}"],
      ["stock", stock],
      ["inventions", list_inventions(home.inventions)],
    ],
    [],
  )
}

pub fn inventions(home: Settlement) -> Text {
  rows: List<List<Text>> = Invention.all.map(invention => {
    way: Text = if home.inventions.has(invention) {
      "known"
    } else if invention.good == home.star.good {
      "invent it for {invention.cost} {invention.good.name}"
    } else {
      "trade for it; {invention.good.name} stars invent it for {invention.cost}"
    }

    row: List<Text> = [invention.name, describe_effect(invention.effect), way]
    row
  })

  unicode.format_table(rows, [])
}

// ## The journal

pub fn entries(page: [Numbered]) -> Text {
  page.map(numbered => "#{numbered.number} {describe_entry(numbered.entry)}\n").join("")
}

// What's sent is only ever "due", since the sender can't know whether anyone heard it.
fn describe_entry(entry: Entry) -> Text {
  match entry {
    :sent(from, left, dispatch) => {
      to = dispatch.to else return "year {left}, to every star: {describe_sent(dispatch.content)}"
      due = Letter { from, to, left, content: dispatch.content }.arrives()
      "year {left}, to {to.title()} (due {due}): {describe_sent(dispatch.content)}"
    }
    :received(letter) =>
      "year {letter.arrives()}, from {letter.from.title()} (sent {letter.left}): "
        + describe_received(letter.content)
  }
}

fn describe_sent(content: Content) -> Text {
  match content {
    :greeting(_, words) => "\"{words}\""
  }
}

fn describe_received(content: Content) -> Text {
  match content {
    :greeting(signed, words) => "{signed} says \"{words}\""
  }
}
