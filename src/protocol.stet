// Turns a line into a request. A line is judged by its text alone, so a mistake's message can't
// reveal anything about the galaxy.
import ./goods { Good, Invention }
import ./instructions { Instruction, LotPattern }
import ./offers { Lot, Quantity, max_quantity }
import ./routes { Goods, RouteTerms }
import ./settlement { Command }
import ./stars { Star, Year }
import ./words { Name, Words, max_name_size, max_words_size }

pub const max_line_size = 2_048

// What a client can ask before it has a settlement.
pub type Entrance = join(Name) | resume(key: Text) | help | quit | blank

pub type Query =
  | help
  | year
  | status
  | inventions
  | survey
  | observe(Star)
  | scores
  | chart(other: Star, year: Year?)
  | ships
  | offers
  | instructions
  | routes
  | journal(first: Int?)

pub type Request = query(Query) | command(Command) | quit

pub data Mistake { message: Text }

fn mistake(message: Str) -> Mistake { Mistake { message } }

pub const banner = """
  GREETINGS AT LIGHT SPEED
  A trading galaxy where all news is old news.
    join NAME     found a settlement
    resume KEY    return to yours

  """

pub const help = """
  At home
    status                            your settlement
    inventions                        what each invention does
    invent NAME                       pay for one of your own star's inventions
    build                             add a city, which takes some of every good
    autobuild on, autobuild off       add one in each year that you can afford it
    rename NAME                       change your settlement's name
  Looking
    telescope [STAR]                  the stars as they were when the light left
    scores                            10 a city and 5 an invention, as seen here
  Talking
    greet STAR WORDS                  send a message to one star
    broadcast WORDS                   send it to every star
    journal [NUMBER]                  what you've sent and received
    chart STAR [YEAR]                 your letters with a star, and which crossed
  Trading (what you give comes first)
    offer STAR robotics for genetics  swap inventions at the speed of light
    ship STAR 20 ore for 10 ice       send a ship; either side may be an invention
    ships                             your ships that are away, as last heard of
    offers                            the offers that wait for your answer
    accept NUMBER, decline NUMBER     answer one
  Standing instructions, which answer for you (what you get comes first)
    standing                          list them; the first that applies decides
    standing accept 2 ice for 3 ore   at that rate or better
      ... keep 50                     unless it would leave you under 50 ore
    standing accept any for any       swap an invention for any that's new to you
    standing decline                  turn offers away
      ... from STAR                   limits any instruction to one star
    standing cancel NUMBER            remove one
  Routes, which send ships for you (what you give comes first)
    routes                            list them, and what each is doing
    route STAR 30 ore for 20 ice      one ship at a time, while STAR is seen to buy
    route any 30 ore for 20 ice       the same, to the nearest star that's seen to
      ... keep 50                     unless it would leave you under 50 ore
      ... until 100                   or you have 100 ice; this comes after `keep`
    route cancel NUMBER               remove one
  Also: help, quit, and an empty line for the year.
  To begin, try `broadcast Is anyone out there?` and then `telescope`.

  """

// Returns none for a line that isn't a command at all.
pub fn parse_entrance(line: Str) -> Entrance? uses nothing {
  (verb, rest) = first_word(line)
  match verb.lower_ascii() {
    "join" => :join(name(rest))
    "resume" => :resume(rest)
    "help" => :help
    "quit" => :quit
    "" => :blank
    else => none
  }
}

pub fn parse(line: Str) -> Request uses nothing {
  lowered = line.lower_ascii()
  parts = lowered.words().list()
  match parts {
    [] => :query(:year)
    ["help", ..] => :query(:help)
    ["quit"] => :quit
    ["status"] => :query(:status)
    ["inventions"] => :query(:inventions)
    ["invent", word] => :command(:invent(invention(word)))
    ["build"] => :command(:build)
    ["autobuild", "on"] => :command(:autobuild(true))
    ["autobuild", "off"] => :command(:autobuild(false))
    ["autobuild", ..] => fail mistake("try `autobuild on` or `autobuild off`")
    ["rename", ..] => :command(:rename(name(first_word(line).1)))
    ["telescope"] => :query(:survey)
    ["telescope", word] => :query(:observe(star(word)))
    ["scores"] => :query(:scores)
    ["greet", to, ..] => :command(:greet(star(to), words(first_word(first_word(line).1).1)))
    ["broadcast", ..] => :command(:greet(none, words(first_word(line).1)))
    ["offer", to, gives, "for", wants] =>
      :command(:offer(star(to), invention(gives), invention(wants)))
    ["offer", ..] => fail mistake("try `offer STAR INVENTION for INVENTION`, or `ship` for goods")
    ["ship", to, ..] => {
      (gives, wants) = split_at_word(parts[2..], "for")
      price = wants else fail mistake("try `ship STAR 20 ore for 10 ice`")
      :command(:ship(star(to), lot(gives), lot(price)))
    }
    ["ships"] => :query(:ships)
    ["offers"] => :query(:offers)
    ["accept", word] => :command(:accept(number(word)))
    ["decline", word] => :command(:decline(number(word)))
    ["standing"] => :query(:instructions)
    ["standing", "cancel", word] => :command(:cancel_instruction(number(word)))
    ["standing", ..] => :command(:instruct(instruction(parts[1..])))
    ["routes"] => :query(:routes)
    ["route", "cancel", word] => :command(:cancel_route(number(word)))
    ["route", ..] => :command(:route(route_terms(parts[1..])))
    ["chart", other] => :query(:chart(star(other), none))
    ["chart", other, year] => :query(:chart(star(other), number(year)))
    ["journal"] => :query(:journal(none))
    ["journal", first] => :query(:journal(number(first)))
    else => fail mistake("that isn't a command; try `help`")
  }
}

fn instruction(parts: [Str]) -> Instruction {
  (action, origin) = split_at_word(parts, "from")
  from: Star? = match origin {
    none => none
    some([word]) => star(word)
    else => fail mistake("`from STAR` comes last")
  }

  if action is ["decline"] { return Instruction { from, action: :decline } }
  (terms, reserve) = split_at_word(action, "keep")
  (opening, closing) = split_at_word(terms, "for")
  (["accept", ..], some(price)) =
    (opening, closing) else fail mistake("try `standing accept 2 ice for 3 ore`, or `help`")
  pay = lot_pattern(price)
  keep: Size = match reserve {
    none => 0
    some([word]) if pay is :lot(:goods(_, _)) => quantity(word)
    else => fail mistake("`keep` takes an amount, and follows the goods that you pay")
  }

  Instruction { from, action: :accept(lot_pattern(opening[1..]), pay, keep) }
}

fn lot_pattern(parts: [Str]) -> LotPattern {
  if parts is ["any"] { :any_invention } else { :lot(lot(parts)) }
}

fn route_terms(parts: [Str]) -> RouteTerms {
  (rest, until) = split_at_word(parts, "until")
  (trade, keep) = split_at_word(rest, "keep")
  (opening, closing) = split_at_word(trade, "for")
  ([place, ..], some(price)) =
    (opening, closing) else fail mistake("try `route STAR 30 ore for 20 ice`, or `help`")
  to: Star? = if place == "any" { none } else { star(place) }
  (:goods(given, sold), :goods(wanted, bought)) =
    (lot(opening[1..]), lot(price)) else fail mistake("a route can't trade an invention")
  if sold == bought { fail mistake("a route trades one good for another") }
  RouteTerms {
    to,
    gives: Goods { quantity: given, good: sold },
    wants: Goods { quantity: wanted, good: bought },
    keep: route_limit(keep),
    until: route_limit(until),
  }
}

fn route_limit(parts: [Str]?) -> Quantity? {
  [word] = (try parts) else fail mistake("`keep` and `until` each take an amount, in that order")
  quantity(word)
}

// Returns the words before `marker`, and those after it if it's there.
fn split_at_word(parts: [Str], marker: Str) -> ([Str], [Str]?) {
  at = parts.find(marker) else return (parts, none)
  (parts[..at], parts[at + 1..])
}

fn lot(parts: [Str]) -> Lot {
  match parts {
    [word] if Good.from_name(word) is none => :invention(invention(word))
    [count, word] => :goods(
      quantity(count),
      Good.from_name(word) else fail mistake("the goods are ore, ice, grain and spice"),
    )
    else => fail mistake("each side of a trade is an invention, or goods such as `20 ore`")
  }
}

fn quantity(word: Str) -> Quantity {
  Quantity.of(number(word)) else fail mistake("an amount is from 1 to {max_quantity}")
}

fn star(word: Str) -> Star {
  Star.from_name(word) else fail mistake("there's no such star; try `telescope`")
}

fn number(word: Str) -> Int {
  word.trim_prefix("#").to_int() else fail mistake("that needs a number")
}

fn words(text: Str) -> Words {
  Words.of(text) else fail mistake("a message has 1 to {max_words_size} printable characters")
}

fn invention(word: Str) -> Invention {
  Invention.from_name(word) else fail mistake("there's no such invention; try `inventions`")
}

fn first_word(line: Str) -> (Str, Str) {
  text = line.trim()
  word = text.words().first() else ""
  (word, text[word.size..].trim())
}

fn name(text: Str) -> Name {
  Name.of(text) else fail mistake("a name has 1 to {max_name_size} printable characters")
}

expect parse_entrance(" JOIN  New Hope ") == :join("New Hope")
expect parse_entrance("join") fails Mistake { .. }
expect parse_entrance("GET / HTTP/1.1") is none
expect parse("greet vega hi\r#1 forged") fails Mistake { .. }

expect parse(each("greet vega\thello there", "greet\tvega hello there"))
  == :command(:greet(:vega, "hello there"))

expect parse("Ship VEGA 20 ore for fusion")
  == :command(:ship(:vega, :goods(20, :ore), :invention(:fusion)))

expect parse(
  "ship vega {each("0", "-5", "1000001", "9".repeat(30), "")} ore for 1 ice"
) fails Mistake { .. }
