// The saved state of the whole game.
import server/saved_state
import server/store
import ./journal { Journals }
import ./letters { Dispatch, Letter }
import ./settlement { Command, Settlement }
import ./space { Space }
import ./stars { Star, Year }
import ./words { Name }

pub type KeyHash = [u8; 32]

pub type Galaxy {
  pub readonly year: Year = 0,
  // Here and in other tables, a star's key is its name.
  settlements: store.Table<Text, Settlement> = store.Table(),
  owners: store.Table<KeyHash, Star> = store.Table(),
  space: Space = Space(),
  pub readonly journals: Journals = Journals(),
}

pub Galaxy is store.Tables

pub const database = saved_state.Database<Galaxy>.new()

pub Galaxy is saved_state.Stored {
  keeps_jobs = true

  // This runs after every change, and nothing is saved if a rule is broken.
  fn rules(before: Galaxy, after: Galaxy, edit tx: saved_state.Tx) {
    tx.guard_rule("time never goes back", after.year >= before.year)
    after.space.guard_rules(before.space, after.year, edit tx)
    after.journals.guard_rules(before.journals, after.year, edit tx)
  }
}

pub fn Galaxy.new() -> Galaxy { Galaxy {} }

pub fn Galaxy.free_stars(self) -> List<Star> {
  Star.all.filter(star => not @settlements.has(star.name))
}

pub fn Galaxy.found(edit self, star: Star, name: Name, key: KeyHash) {
  @settlements.insert(star.name, Settlement(star, name))
  @owners.insert(key, star)
}

pub fn Galaxy.star_for_key(self, key: KeyHash) -> Star? { @owners.get(key) }

pub fn Galaxy.home(self, star: Star) -> Settlement {
  @settlements.get(star.name) else panic("a settlement is never removed")
}

pub fn Galaxy.mark_shown(edit self, star: Star, number: Int) { @journals.mark_shown(star, number) }

// A command that's refused changes nothing.
pub fn Galaxy.obey(edit self, star: Star, command: Command) {
  var home = @home(star)
  dispatch = home.obey(command)
  @settlements.put(star.name, home)
  if dispatch is some(outgoing) { @send(star, outgoing) }
}

// Every letter takes at least a year, so the order in which the stars take their turns is
// immaterial.
pub fn Galaxy.begin_next_year(edit self) {
  @year += 1
  for star in Star.all {
    arrivals = @space.take_arrivals(@year, star)
    var home = @settlements.get(star.name) else continue
    for letter in arrivals { _ = @journals.record(star, :received(letter)) }
    home.begin_year()
    @settlements.put(star.name, home)
  }
}

fn Galaxy.send(edit self, from: Star, dispatch: Dispatch) {
  _ = @journals.record(from, :sent(from, @year, dispatch))
  for to in dispatch.recipients(from) {
    @space.post(Letter { from, to, left: @year, content: dispatch.content })
  }
}
