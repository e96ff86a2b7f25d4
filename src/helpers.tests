// What the tests share for playing a galaxy with no server.
import random
import sha256
import ./galaxy { Galaxy }
import ./government { old_colonies }
import ./play
import ./protocol
import ./stars { Star, Year }

pub const player_stars = Star.all.filter(star => not old_colonies.has(star))

// The usual cast.
pub const ann = Star.achernar   // Ice.
pub const bob = Star.hamal      // Ore, 4 light-years from Ann.
pub const di = Star.procyon     // Spice, 4.
pub const eve = Star.polaris    // Grain, 5.
pub const cy = Star.rasalhague  // Ore, 6.

pub const buy = "standing accept 1 ice for 4 ore"  // This is more than any old colony pays.

pub fn pick<T: Copy>(edit dice: random.Rng, choices: [T]) -> T {
  dice.choice(choices) else panic("there's nothing to choose from")
}

// Each settlement is named after its star, as in "New Sol".
pub fn settle(edit galaxy: Galaxy, star: Star) {
  galaxy.found(star, "New {star.title()}", sha256.sha256(star.name))
}

// It's year 0, and there are no old colonies.
pub fn settled(stars: [Star]) -> Galaxy {
  var galaxy = Galaxy.new()
  for star in stars { settle(edit galaxy, star) }
  galaxy
}

// It's year 400, and the players have just joined. The seed decides the old colonies' history.
pub fn new_game(players: [Star] = [ann, bob, di, eve, cy], seed: u64 = 1) -> Galaxy {
  var galaxy = Galaxy.new()
  galaxy.begin(seed)
  for star in players { settle(edit galaxy, star) }
  galaxy
}

pub fn pass_years(edit galaxy: Galaxy, years: Int) {
  for _ in 0..years { galaxy.begin_next_year() }
}

pub fn pass_to(edit galaxy: Galaxy, year: Year) { pass_years(edit galaxy, year - galaxy.year) }

// Returns the reply to a line from a star's owner.
pub fn enter(edit galaxy: Galaxy, star: Star, line: Str) -> Text {
  request = protocol.parse(line) catch mistake { return "no: {mistake.message}\n" }
  reply_to(edit galaxy, star, request)
}

pub fn reply_to(edit galaxy: Galaxy, star: Star, request: protocol.Request) -> Text {
  match request {
    :query(query) => play.answer(galaxy, star, query)
    :command(command) => play.carry_out(edit galaxy, star, command)
    :quit => "bye\n"
  }
}

// Enters lines that have to succeed.
pub fn enter_all(edit galaxy: Galaxy, star: Star, lines: [Str]) {
  for line in lines {
    reply = enter(edit galaxy, star, line)
    if reply.starts_with("no") { panic("`{line}` got {reply}") }
  }
}

// Returns the lines of a query's reply, apart from the closing "ok".
pub fn report(galaxy: Galaxy, star: Star, line: Str) -> List<Text> {
  request = protocol.parse(line) catch mistake { panic("{mistake.message}") }
  :query(query) = request else panic("`{line}` isn't a query")
  reply = play.answer(galaxy, star, query)
  reply.lines().filter(row => not row.starts_with("ok")).map(row => Text(row))
}
