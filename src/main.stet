// Greetings at Light Speed: a trading galaxy where news travels no faster than light.
import cli
import net
import system
import tasks
import server/jobs
import server/listener
import server/rules
import server/saved_state
import server/saved_state_disk
import ./galaxy { database }
import ./talk

type YearLength = Duration where it >= 10ms
type JoinsPerDay = Int where 1 <= it <= 1_000_000

data Options is cli.Cli {
  listen: net.Address,             // where players connect
  data: cli.File?,                 // the folder that holds the galaxy (data by default)
  year: YearLength = 5s,           // how long a year takes
  joins_per_day: JoinsPerDay = 8,  // how many settlements one address may found in a day
}

fn main() {
  system.private_file_modes()
  options = cli.read<Options>("greetings")
  folder: Path = options.data?.path() else "data"
  with saved_state.Store = saved_state_disk.open_in(database, folder) {
    database.upkeep().run(() => serve(options))
  }
}

fn serve(options: Options) {
  if not database.state().has_begun() {
    seed = u64(Random.below(Int.max_value()))
    database.change(rules.no_caller(), (galaxy, _) => galaxy.begin(seed))
  }

  has_listened = listener.serve(
    options.listen.host,
    options.listen.port,
    talk.options,
    port => Console.line("listening on {options.listen.line_with_port(port)}"),
    connection => talk.handle_connection(edit connection, options.joins_per_day),
    talk.send_goodbye,
    background: () => jobs.every(
      database,
      "new year",
      options.year,
      (galaxy, _) => galaxy.begin_next_year(),
    ),
  )
  if not has_listened { tasks.quit(1) }
}
