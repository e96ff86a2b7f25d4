// The saved state of the whole game.
import server/saved_state
import server/store
import ./settlement { Settlement }
import ./stars { Star }
import ./words { Name }

pub type KeyHash = [u8; 32]

pub type Galaxy {
  // Here and in other tables, a star's key is its name.
  settlements: store.Table<Text, Settlement> = store.Table(),
  owners: store.Table<KeyHash, Star> = store.Table(),
}

pub Galaxy is store.Tables

pub const database = saved_state.Database<Galaxy>.new()

pub Galaxy is saved_state.Stored {
  fn rules(_before: Galaxy, _after: Galaxy, edit _tx: saved_state.Tx) {}
}

pub fn Galaxy.free_stars(self) -> List<Star> {
  Star.all.filter(star => not @settlements.has(star.name))
}

pub fn Galaxy.found(edit self, star: Star, name: Name, key: KeyHash) {
  @settlements.insert(star.name, Settlement(star, name))
  @owners.insert(key, star)
}

pub fn Galaxy.star_for_key(self, key: KeyHash) -> Star? { @owners.get(key) }
