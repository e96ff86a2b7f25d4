// The text that a player reads. Each report is made only from what's passed to it.
import unicode
import ./goods { Effect, Good, Invention }
import ./instructions { Instruction, LotPattern }
import ./journal { Numbered, Bookmark }
import ./letters { Content }
import ./offers { Lot, Offer, Verdict }
import ./routes { Outlook, RouteTerms }
import ./settlement { Settlement }
import ./sky { Sighting }
import ./stars { Year }
import ./voyages { Voyage }

type Row = List<Text>

table describe_effect(effect: Effect) -> Str {
  :harvest => "each city harvests 1 more a year"
  :storage => "200 more storage"
  :fleet   => "2 more ships"
  :drive   => "faster ships"
}

fn list_inventions(inventions: [Invention]) -> Text {
  if inventions.is_empty() { "none" } else { inventions.map(known => known.name).join(", ") }
}

pub fn status(home: Settlement) -> Text {
  stock = Good.all.map(good => "{home.stock.amount(good)} {good.name}").join(", ")
  var rows: List<Row> = [
    ["settlement", "{home.name} at {home.star.title()}"],
    ["cities", "{home.cities}, and the next takes {home.city_cost()} of every good"],
    ["harvest", "{home.yearly_harvest()} {home.star.good.name} a year, up to {home.storage()}"],
    ["stock", stock],
    ["inventions", list_inventions(home.inventions)],
    ["ships", "{home.fleet() - home.ships_away()} of {home.fleet()} at home"],
    ["ships' pace", "{F64(home.pace()) / 2.0} years a light-year"],
    ["offers", "{home.pending.size} waiting"],
  ]
  if home.autobuilds { rows.push(["autobuild", "on"]) }
  unicode.format_table(rows, [])
}

pub fn inventions(home: Settlement) -> Text {
  rows = Invention.all.map(invention => {
    way: Text = if home.inventions.has(invention) {
      "known"
    } else if invention.good == home.star.good {
      "invent it for {invention.cost} {invention.good.name}"
    } else {
      "trade for it; {invention.good.name} stars invent it for {invention.cost}"
    }

    row: Row = [invention.name, describe_effect(invention.effect), way]
    row
  })

  unicode.format_table(rows, [])
}

pub fn offers(home: Settlement) -> Text {
  if home.pending.is_empty() { return "No offers are waiting.\n" }
  var rows: List<Row> = [["offer", "from", "you get", "you pay", "lapses in year"]]
  for waiting in home.pending {
    Offer { gives, wants, .. } = waiting.offer
    price = if home.can_pay(wants) { "{wants}" } else { "{wants} (which you lack)" }
    rows.push(["{waiting.number}", waiting.from.title(), "{gives}", price, "{waiting.lapses}"])
  }

  unicode.format_table(rows, [:right])
}

pub fn instructions(home: Settlement) -> Text {
  if home.instructions.is_empty() { return "You have no standing instructions.\n" }
  var text = ""
  for at, rule in home.instructions { text.add("{at + 1}. {describe_instruction(rule)}\n") }
  text
}

// This is how it would be typed.
fn describe_instruction(rule: Instruction) -> Text {
  origin = if rule.from is some(star) { " from {star.title()}" } else { "" }
  :accept(get, pay, keep) = rule.action else return "decline{origin}"
  reserve = if keep > 0 { " keep {keep}" } else { "" }
  "accept {describe_pattern(get)} for {describe_pattern(pay)}{reserve}{origin}"
}

fn describe_pattern(pattern: LotPattern) -> Text {
  if pattern is :lot(lot) { "{lot}" } else { "any" }
}

// ## Ships

pub fn ships(home: Settlement, now: Year) -> Text {
  if home.ships_away() == 0 { return "All your ships are at home.\n" }
  var lines = home.voyages.map(voyage => describe_voyage(voyage, now))
  if home.unlisted_ships > 0 { lines.push("Not listed: {home.unlisted_ships}\n") }
  lines.join("")
}

fn describe_voyage(voyage: Voyage, now: Year) -> Text {
  stage: Text = match voyage.homeward {
    some(back) => "homebound {describe_load(back.load)}, due {back.due}"
    none if now < voyage.lands => "outbound, due {voyage.lands}"
    none => "awaiting an answer"
  }

  "{voyage.to.title()} {voyage.gives} for {voyage.wants}, left {voyage.left}: {stage}\n"
}

// ## Routes

pub fn routes(home: Settlement, now: Year, sightings: [Sighting]) -> Text {
  if home.routes.is_empty() { return "You have no routes.\n" }
  var text = ""
  for route in home.routes {
    outlook = route.outlook(home, now, sightings)
    text.add("{route.number}. {describe_route(route.terms)}: {describe_outlook(outlook)}\n")
  }

  text
}

// This is how it would be typed.
fn describe_route(route: RouteTerms) -> Text {
  var text = "{route.to?.title() else "any"} {route.gives.lot()} for {route.wants.lot()}"
  if route.keep is some(amount) { text.add(" keep {amount}") }
  if route.until is some(amount) { text.add(" until {amount}") }
  text
}

fn describe_outlook(outlook: Outlook) -> Text {
  match outlook {
    :away(departure) => "left for {departure.to.title()} in year {departure.year}"
    :has_enough => "has enough"
    :no_buyer => "sees no buyer"
    :no_cargo => "waits for cargo"
    :no_ship => "waits for a ship"
    :ready(_) => "ready"
  }
}

// ## The telescope

pub fn survey(sightings: [Sighting], now: Year) -> Text {
  var rows: List<Row> = [
    ["star", "light-years", "good", "as of", "cities", "inventions", "settlement"],
  ]
  for seen in sightings {
    var row: Row = [seen.star.title(), "{now - seen.year}", seen.star.good.name, "{seen.year}"]
    if seen.portrait is some(portrait) {
      row.append(["{portrait.cities}", "{portrait.inventions.size}", portrait.name])
    }

    rows.push(row)
  }

  unicode.format_table(rows, [:left, :right, :left, :right, :right, :right])
}

pub fn close_up(seen: Sighting, now: Year) -> Text {
  heading =
    "{seen.star.title()}, a star of {seen.star.good.name} {now - seen.year} light-years away, "
      + "as it was in year {seen.year}:\n"
  portrait = seen.portrait else return heading + "nobody lived there\n"
  var rows: List<Row> = [
    ["settlement", portrait.name],
    ["cities", "{portrait.cities}"],
    ["inventions", list_inventions(portrait.inventions)],
  ]
  for rule in portrait.instructions { rows.push(["would", describe_instruction(rule)]) }
  heading + unicode.format_table(rows, [])
}

// There's no one ranking, since each star sees the others at different ages.
pub fn scores(sightings: [Sighting]) -> Text {
  var rows: List<Row> = [["score", "star", "as of", "settlement"]]
  for seen in sightings.sorted_by(seen => -(seen.portrait?.score() else 0)) {
    portrait = seen.portrait else continue
    rows.push(["{portrait.score()}", seen.star.title(), "{seen.year}", portrait.name])
  }

  unicode.format_table(rows, [:right, :left, :right])
}

// ## The journal

pub fn entries(page: [Numbered]) -> Text {
  page.map(numbered => "#{numbered.number} {describe_entry(numbered)}\n").join("")
}

// Points out the entries that were pushed and haven't been confirmed, if there are any.
pub fn notice(bookmark: Bookmark) -> Text {
  (first, last) = (bookmark.confirmed + 1, bookmark.shown)
  if first > last { return "" }
  if first == last {
    return "Entry {first} was sent since you last typed a line. "
      + "If you missed it, see `journal {first}`.\n"
  }

  "Entries {first} to {last} were sent since you last typed a line. "
    + "If you missed them, see `journal {first}`.\n"
}

pub fn unreadable(first: Int) -> Text {
  "Entries from {first} on can't be sent now, because the server can't read your journal.\n"
}

// What's sent is only ever "due", since the sender can't know whether anyone heard it.
fn describe_entry(numbered: Numbered) -> Text {
  match numbered.entry {
    :sent(from, left, dispatch) => {
      to = dispatch.to else return "year {left}, to every star: {describe_sent(dispatch.content)}"
      due = dispatch.letter(from, to, left).arrives()
      "year {left}, to {to.title()} (due {due}): {describe_sent(dispatch.content)}"
    }
    :received(letter) =>
      "year {letter.arrives()}, from {letter.from.title()} (sent {letter.left}): "
        + describe_received(letter.content, numbered.number)
  }
}

fn describe_sent(content: Content) -> Text {
  match content {
    :greeting(_, words) => "\"{words}\""
    :offer(offer) if offer.ship is none => "you offer {describe_offer(offer)}"
    :offer(offer) => "your ship will offer {describe_offer(offer)}"
    :answer(offer, verdict) => "their offer of {describe_offer(offer)} {outcome(verdict)}"
    :homecoming(_, load) => "their ship leaves {describe_load(load)}"
  }
}

fn describe_received(content: Content, number: Int) -> Text {
  match content {
    :greeting(signed, words) => "{signed} says \"{words}\""
    :offer(offer) if offer.ship is none => "they offer {describe_offer(offer)} (`accept {number}`)"
    :offer(offer) => "their ship offers {describe_offer(offer)} (`accept {number}`)"
    :answer(offer, verdict) => "your offer of {describe_offer(offer)} {outcome(verdict)}"
    :homecoming(_, load) => "your ship is home {describe_load(load)}"
  }
}

fn describe_load(load: Lot?) -> Text {
  if load is some(lot) { "with {lot}" } else { "with an empty hold" }
}

fn describe_offer(offer: Offer) -> Text { "{offer.gives} for {offer.wants}" }

table outcome(verdict: Verdict) -> Str {
  :accepted     => "is accepted"
  :declined     => "is declined"
  :lapsed       => "has lapsed"
  :nobody_there => "found nobody there"
}
