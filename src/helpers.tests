// Plays a galaxy with no server.
import random
import sha256
import ./galaxy { Galaxy }
import ./play
import ./protocol
import ./stars { Star }

pub fn pick<T: Copy>(edit dice: random.Rng, choices: [T]) -> T {
  dice.choice(choices) else panic("there's nothing to choose from")
}

// Each settlement is named after its star, as in "New Sol".
pub fn settle(edit galaxy: Galaxy, star: Star) {
  galaxy.found(star, "New {star.title()}", sha256.sha256(star.name))
}

pub fn settled(stars: [Star]) -> Galaxy {
  var galaxy = Galaxy.new()
  for star in stars { settle(edit galaxy, star) }
  galaxy
}

pub fn pass_years(edit galaxy: Galaxy, years: Int) {
  for _ in 0..years { galaxy.begin_next_year() }
}

// Returns the reply to a line from a star's owner.
pub fn enter(edit galaxy: Galaxy, star: Star, line: Str) -> Text {
  request = protocol.parse(line) catch mistake { return "no: {mistake.message}\n" }
  reply_to(edit galaxy, star, request)
}

pub fn reply_to(edit galaxy: Galaxy, star: Star, request: protocol.Request) -> Text {
  match request {
    :query(query) => play.answer(galaxy, star, query)
    :command(command) => play.carry_out(edit galaxy, star, command)
    :quit => "bye\n"
  }
}

// Enters lines that have to succeed.
pub fn enter_all(edit galaxy: Galaxy, star: Star, lines: [Str]) {
  for line in lines {
    reply = enter(edit galaxy, star, line)
    if reply.starts_with("no") { panic("`{line}` got {reply}") }
  }
}

// Returns the lines of a query's reply, apart from the closing "ok".
pub fn report(galaxy: Galaxy, star: Star, line: Str) -> List<Text> {
  request = protocol.parse(line) catch mistake { panic("{mistake.message}") }
  :query(query) = request else panic("`{line}` isn't a query")
  reply = play.answer(galaxy, star, query)
  reply.lines().filter(row => not row.starts_with("ok")).map(row => Text(row))
}
