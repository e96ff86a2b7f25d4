// Each settlement's record of all that it has sent and received.
import server/saved_state { Tx }
import server/store
import ./letters { Dispatch, Letter }
import ./stars { Star, Year }

pub type Entry = sent(from: Star, year: Year, dispatch: Dispatch) | received(Letter)

// Each journal counts from 1 by itself. A count for the whole galaxy would reveal distant events.
pub data Numbered { number: Int, entry: Entry }

pub type Journals {
  // On disk, since nothing is dropped however long an owner is away.
  entries: store.Table<(Text, Int), Entry, store.OnDisk> = store.Table(),
  sizes: store.Table<Text, Int> = store.Table(),
  last_shown: store.Table<Text, Int> = store.Table(),
}

pub Journals is store.Tables

pub fn Journals.new() -> Journals { Journals {} }

pub fn Journals.size(self, star: Star) -> Int { @sizes.get(star.name) else 0 }

// Returns the entry's number.
pub fn Journals.record(edit self, star: Star, entry: Entry) -> Int {
  number = @size(star) + 1
  @entries.insert((star.name, number), entry)
  @sizes.put(star.name, number)
  number
}

// Returns at most `limit` entries, starting with the one numbered `first`.
pub fn Journals.page(self, star: Star, first: Int, limit: Int) -> List<Numbered> {
  rows = @entries.all().under(star.name).from((star.name, first)).limit(limit).to_list()
  rows.map((((_, number), entry)) => Numbered { number, entry })
}

// The number of the latest entry that has been sent to one of the owner's connections.
pub fn Journals.shown(self, star: Star) -> Int { @last_shown.get(star.name) else 0 }

pub fn Journals.mark_shown(edit self, star: Star, number: Int) {
  if number > @shown(star) { @last_shown.put(star.name, number) }
}

// `year` is the year that a change ends in.
pub fn Journals.guard_rules(self, before: Journals, year: Year, edit tx: Tx) {
  is_timely = @entries.all_changes(before.entries, ((owner, _), was, now) => match (was, now) {
    (none, some(:received(letter))) => letter.to.name == owner and letter.arrives() == year
    (none, some(:sent(from, left, _))) => from.name == owner and left == year
    else => was == now
  })

  tx.guard_rule("a journal only gains what happens at its star, in the year it happens", is_timely)
}
