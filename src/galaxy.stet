// The saved state of the whole game.
import server/saved_state
import server/store
import ./settlement { Command, Settlement }
import ./stars { Star, Year }
import ./words { Name }

pub type KeyHash = [u8; 32]

pub type Galaxy {
  pub readonly year: Year = 0,
  // Here and in other tables, a star's key is its name.
  settlements: store.Table<Text, Settlement> = store.Table(),
  owners: store.Table<KeyHash, Star> = store.Table(),
}

pub Galaxy is store.Tables

pub const database = saved_state.Database<Galaxy>.new()

pub Galaxy is saved_state.Stored {
  keeps_jobs = true

  // This runs after every change, and nothing is saved if a rule is broken.
  fn rules(before: Galaxy, after: Galaxy, edit tx: saved_state.Tx) {
    tx.guard_rule("time never goes back", after.year >= before.year)
  }
}

pub fn Galaxy.free_stars(self) -> List<Star> {
  Star.all.filter(star => not @settlements.has(star.name))
}

pub fn Galaxy.found(edit self, star: Star, name: Name, key: KeyHash) {
  @settlements.insert(star.name, Settlement(star, name))
  @owners.insert(key, star)
}

pub fn Galaxy.star_for_key(self, key: KeyHash) -> Star? { @owners.get(key) }

pub fn Galaxy.home(self, star: Star) -> Settlement {
  @settlements.get(star.name) else panic("a settlement is never removed")
}

// A command that's refused changes nothing.
pub fn Galaxy.obey(edit self, star: Star, command: Command) {
  var home = @home(star)
  home.obey(command)
  @settlements.put(star.name, home)
}

pub fn Galaxy.begin_next_year(edit self) {
  @year += 1
  for star in Star.all {
    var home = @settlements.get(star.name) else continue
    home.harvest()
    @settlements.put(star.name, home)
  }
}
