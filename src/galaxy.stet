// The saved state of the whole game.
part years, locality

import random
import server/saved_state
import server/store
import ./government { Government, old_colonies }
import ./journal { Journals, Bookmark }
import ./letters { Dispatch, Letter }
import ./play
import ./protocol { Query }
import ./settlement { Command, Portrait, Settlement }
import ./sky { Sighting, Sky }
import ./space { Space }
import ./stars { Star, Year, max_distance }
import ./turn
import ./words { Name }

const years_of_history = 400  // Before the first player can join.

pub type KeyHash = [u8; 32]

pub type Galaxy {
  pub readonly year: Year = 0,
  // Here and in other tables, a star's key is its name.
  settlements: store.Table<Text, Settlement> = store.Table(),
  owners: store.Table<KeyHash, Star> = store.Table(),
  governments: store.Table<Text, Government> = store.Table(),
  space: Space = Space(),
  sky: Sky = Sky(),
  pub readonly journals: Journals = Journals(),
}

pub Galaxy is store.Tables

pub const database = saved_state.Database<Galaxy>.new()

pub Galaxy is saved_state.Stored {
  keeps_jobs = true

  // This runs after every change, and nothing is saved if a rule is broken.
  fn rules(before: Galaxy, after: Galaxy, edit tx: saved_state.Tx) {
    tx.guard_rule("time never goes back", after.year >= before.year)
    after.space.guard_rules(before.space, after.year, edit tx)
    after.journals.guard_rules(before.journals, after.year, edit tx)

    keys_are_kept = after.owners.all_changes(before.owners, (_, was, now) => match (was, now) {
      (none, some(star)) => not before.settlements.has(star.name)
      else => was == now
    })

    kept_keys =
      tx.keeps_rule("a key is only made for a free star, and never changes", keys_are_kept)
    proved require kept_keys

    if not tx.skips_proof {
      proved require if before.is_valid() { after.is_valid() }
    }
  }
}

// A new galaxy is like this, and every change is proved to keep it so. It's never checked as the
// server runs.
spec fn Galaxy.is_valid(self) -> Bool { @space.is_in_order() and @sky.ends_before(@year) }

pub fn Galaxy.new() -> Galaxy {
  claim result.is_valid()

  Galaxy {}
}

pub fn Galaxy.has_begun(self) -> Bool { @year > 0 }

// Founds the old colonies, and gives their light time to fill the sky.
pub fn Galaxy.begin(edit self, seed: u64) {
  claim if (old self).is_valid() { @is_valid() }
  claim identical(@owners, old @owners)

  var dice = random.new(seed)
  for star in old_colonies {
    @settlements.insert(star.name, Settlement(star, star.title()))
    @governments.insert(star.name, Government(dice.next()))
  }

  for _ in 0..years_of_history { @begin_next_year() }
}

pub fn Galaxy.free_stars(self) -> List<Star> {
  Star.all.filter(star => not @settlements.has(star.name))
}

pub fn Galaxy.found(edit self, star: Star, name: Name, key: KeyHash) {
  claim @owners.row(key) == star and @settlements.differs_only_at(old @settlements, star.name)
  claim identical(self, Galaxy { ..old self, settlements: @settlements, owners: @owners })

  @settlements.insert(star.name, Settlement(star, name))
  @owners.insert(key, star)
}

pub fn Galaxy.star_for_key(self, key: KeyHash) -> Star? {
  claim result == @owners.row(key)

  @owners.get(key)
}

pub fn Galaxy.home(self, star: Star) -> Settlement {
  claim identical(@settlements.row(star.name), some(result))

  @settlements.get(star.name) else panic("a settlement is never removed")
}

pub fn Galaxy.observe(self, observer: Star, star: Star) -> Sighting {
  claim result.star == star and result.year == @year - stars.distance(observer, star)
  claim if star == observer {
    @is_shown_by(star, result.portrait)
  } else {
    identical(result.portrait, @sky.light(result.year, star))
  }

  if star == observer {
    return Sighting { star, year: @year, portrait: @home(star).portrait() }
  }

  @sky.observe(observer, star, @year)
}

// Every star, with the nearest first.
pub fn Galaxy.survey(self, observer: Star) -> List<Sighting> {
  claim identical(result, stars.nearest_first(observer).map(star => @observe(observer, star)))

  stars.nearest_first(observer).map(star => @observe(observer, star))
}

pub fn Galaxy.save_bookmark(edit self, star: Star, to: Bookmark) {
  @journals.move_bookmark(star, to)
}

// A command that's refused changes nothing.
pub fn Galaxy.obey(edit self, star: Star, command: Command) {
  // A command has no effect on any other settlement, except through the letters that it sends.
  claim @settlements.differs_only_at(old @settlements, star.name)

  // It adds only to its own star's journal, and sends only letters from that star.
  claim @only_sent_from(Galaxy { ..old self, settlements: @settlements }, star)
  claim if fails { identical(self, old self) }
  claim if fails refusal { (old self).home(star).has_cause(command, refusal) }

  // What it does and what it sends depend only on that settlement.
  claim if succeeds {
    (home, outgoing) = obeyed((old self).home(star), command, @year)
    identical(@settlements.row(star.name), some(home))
      and @journals.has_sent(star, (old @journals).size(star), @year, outgoing)
      and @space.has_gained(old @space, star, @year, outgoing)
  }

  var home = @home(star)
  outgoing = home.obey(command, @year)
  @settlements.put(star.name, home)
  @send_all(star, outgoing)
}

// For the claim above: a command's effect on a settlement with no galaxy around it.
fn obeyed(take home: Settlement, command: Command, year: Year) -> (Settlement, List<Dispatch>) {
  outgoing = home.obey(command, year)
  (home, outgoing)
}

// ## Sending

// Nothing has changed but that `star` has added to its journal, and sent letters this year.
spec fn Galaxy.only_sent_from(self, was: Galaxy, star: Star) -> Bool {
  identical(self, Galaxy { ..was, journals: @journals, space: @space })
    and @journals.only_grew_at(was.journals, star)
    and @space.only_gained_from(was.space, star, @year)
}

fn Galaxy.send_all(edit self, from: Star, outgoing: [Dispatch]) {
  claim @only_sent_from(old self, from)
  claim @journals.has_sent(from, (old @journals).size(from), @year, outgoing)
  claim @space.has_gained(old @space, from, @year, outgoing)
  claim @journals.counts_in(old @journals, [])

  for at, dispatch in outgoing {
    invariant @journals.counts_in(old @journals, [])
    invariant identical(self, Galaxy { ..old self, journals: @journals })
    invariant @journals.only_grew_at(old @journals, from)
    invariant @journals.has_sent(from, (old @journals).size(from), @year, outgoing[..at])

    @journals.record(from, :sent(from, @year, dispatch))
  }

  @post_all(from, outgoing)
}

fn Galaxy.post_all(edit self, from: Star, outgoing: [Dispatch]) {
  claim identical(self, Galaxy { ..old self, space: @space })
  claim @space.only_gained_from(old @space, from, @year)
  claim @space.has_gained(old @space, from, @year, outgoing)

  for dispatch in outgoing { @post(from, dispatch) }
}

fn Galaxy.post(edit self, from: Star, dispatch: Dispatch) {
  claim identical(self, Galaxy { ..old self, space: @space })
  claim @space.only_gained_from(old @space, from, @year)
  claim every letter: Letter {
    @space.copies(letter)
      == (old @space).copies(letter) + if dispatch.calls_for(from, @year, letter) { 1 } else { 0 }
  }

  recipients = dispatch.recipients(from)
  for at, to in recipients {
    invariant every letter: Letter {
      @space.copies(letter)
        == (old @space).copies(letter)
          + if dispatch.calls_for(from, @year, letter) and recipients[..at].has(letter.to) {
            1
          } else {
            0
          }
    }

    @space.post(dispatch.letter(from, to, @year))
  }
}
