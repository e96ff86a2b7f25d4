// The text that a player reads. Each report is made only from what's passed to it.
import unicode
import ./goods { Effect, Good, Invention }
import ./settlement { Settlement }

table describe_effect(effect: Effect) -> Str {
  :harvest => "each city harvests 1 more a year"
  :storage => "200 more storage"
  :fleet   => "2 more ships"
  :drive   => "faster ships"
}

fn list_inventions(inventions: [Invention]) -> Text {
  if inventions.is_empty() { "none" } else { inventions.map(known => known.name).join(", ") }
}

pub fn status(home: Settlement) -> Text {
  stock = Good.all.map(good => "{home.stock.amount(good)} {good.name}").join(", ")
  unicode.format_table(
    [
      ["settlement", "{home.name} at {home.star.title()}"],
      ["cities", "{home.cities}, and the next takes {home.city_cost()} of every good"],
      ["harvest", "{home.yearly_harvest()} {home.star.good.name} a year, up to {home.storage()}"],
      ["stock", stock],
      ["inventions", list_inventions(home.inventions)],
    ],
    [],
  )
}

pub fn inventions(home: Settlement) -> Text {
  rows: List<List<Text>> = Invention.all.map(invention => {
    way: Text = if home.inventions.has(invention) {
      "known"
    } else if invention.good == home.star.good {
      "invent it for {invention.cost} {invention.good.name}"
    } else {
      "trade for it; {invention.good.name} stars invent it for {invention.cost}"
    }

    row: List<Text> = [invention.name, describe_effect(invention.effect), way]
    row
  })

  unicode.format_table(rows, [])
}
