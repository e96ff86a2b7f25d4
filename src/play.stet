// Answers a player's requests. Nothing here waits.
import ./galaxy { Galaxy }
import ./protocol { Query }
import ./reports
import ./settlement { Command }
import ./stars { Star }

pub fn answer(galaxy: Galaxy, star: Star, query: Query) -> Text {
  report = match query {
    :help => Text(protocol.help)
    :year => ""
    :status => reports.status(galaxy.home(star))
    :inventions => reports.inventions(galaxy.home(star))
  }

  "{report}ok, year {galaxy.year}\n"
}

pub fn carry_out(edit galaxy: Galaxy, star: Star, command: Command) -> Text {
  galaxy.obey(star, command) catch refusal { return "no: {refusal}\n" }
  "ok, year {galaxy.year}\n"
}
