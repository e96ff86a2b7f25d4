// The letters that are on their way. Nothing can look at one before it arrives.
import server/saved_state { Tx }
import server/store
import ./letters { Letter }
import ./stars { Star, Year, distance }

// The year of arrival, the recipient, the sender and a serial number. Letters that arrive together
// are read in this order. The serial counts the whole galaxy's letters, so it must never be shown.
type Key = (Year, Text, Text, Int)

pub type Space { letters: store.Table<Key, Letter> = store.Table(), posted: Int = 0 }

pub Space is store.Tables

pub fn Space.new() -> Space { Space {} }

// Every letter is still on its way, and any new one left `star` in `year`, and is filed under its
// recipient and the year that it's due.
pub spec fn Space.only_gained_from(self, was: Space, star: Star, year: Year) -> Bool {
  every key: Key {
    identical(@letters.row(key), was.letters.row(key))
      or (was.letters.row(key) is none
        and @letters.row(key) is some(letter)
        and letter.from == star
        and letter.left == year
        and key.1 == letter.to.name
        and key.0 >= year + distance(star, letter.to))
  }
}

pub fn Space.post(edit self, letter: Letter) {
  claim @only_gained_from(old self, letter.from, letter.left)

  @posted += 1
  @letters.insert((letter.arrives(), letter.to.name, letter.from.name, @posted), letter)
}

pub fn Space.take_arrivals(edit self, year: Year, star: Star) -> List<Letter> {
  arrivals = @letters.all().under((year, star.name)).to_list()
  for (key, _) in arrivals { @letters.remove(key) }
  arrivals.map(((_, letter)) => letter)
}

// `year` is the year that a change ends in.
pub fn Space.guard_rules(self, before: Space, year: Year, edit tx: Tx) {
  keeps_time = @letters.all_changes(before.letters, (_, was, now) => match (was, now) {
    (none, some(posted)) => posted.left == year
    (some(delivered), none) => delivered.arrives() == year
    else => was == now
  })

  tx.guard_rule("a letter leaves now, never changes, and lands in its own year", keeps_time)
  tx.guard_rule("no letter is overdue", @letters.all().through(year).count() == 0)
}
