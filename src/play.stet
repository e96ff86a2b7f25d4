// Answers a player's requests. Nothing here waits.
import ./chart
import ./galaxy { Galaxy }
import ./protocol { Query }
import ./reports
import ./settlement { Command }
import ./stars { Star }

const page_size = 20

pub fn answer(galaxy: Galaxy, star: Star, query: Query) -> Text {
  report = match query {
    :help => Text(protocol.help)
    :year => ""
    :status => reports.status(galaxy.home(star))
    :inventions => reports.inventions(galaxy.home(star))
    :survey => reports.survey(galaxy.survey(star), galaxy.year)
    :observe(other) => reports.close_up(galaxy.observe(star, other), galaxy.year)
    :scores => reports.scores(galaxy.survey(star))
    :ships => reports.ships(galaxy.home(star), galaxy.year)
    :offers => reports.offers(galaxy.home(star))
    :instructions => reports.instructions(galaxy.home(star))
    :routes => reports.routes(galaxy.home(star), galaxy.year, galaxy.survey(star))
    :chart(other, asked) => {
      year = asked else galaxy.year
      if year > galaxy.year { return "no: year {year} hasn't come yet\n" }
      chart.draw(galaxy.journals, star, other, year)
    }
    :journal(first) => {
      latest_page = galaxy.journals.size(star) - page_size + 1
      reports.entries(galaxy.journals.page(star, first else latest_page, page_size))
    }
  }

  "{report}ok, year {galaxy.year}\n"
}

pub fn carry_out(edit galaxy: Galaxy, star: Star, command: Command) -> Text {
  // The command is put to the settlement, and the only refusal is that settlement's own.
  claim (any Galaxy.obey(_, whose, done) returned _ {
    whose == star and done == command and result == "ok, year {galaxy.year}\n"
  })
    or any Galaxy.obey(_, whose, done) failed refusal {
      whose == star and done == command and result == "no: {refusal}\n"
    }

  galaxy.obey(star, command) catch refusal { return "no: {refusal}\n" }
  "ok, year {galaxy.year}\n"
}
