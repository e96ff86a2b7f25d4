// The letters that are on their way. Nothing can look at one before it arrives.
import server/saved_state { Tx }
import server/store
import ./letters { Dispatch, Letter }
import ./stars { Star, Year }

// The year of arrival, the recipient, the sender and a serial number. Letters that arrive together
// are read in this order. The serial counts the whole galaxy's letters, so it must never be shown.
type Key = (Year, Text, Text, Int)

pub type Space { letters: store.Table<Key, Letter> = store.Table(), posted: Int = 0 }

pub Space is store.Tables

pub fn Space.new() -> Space { Space {} }

// Every letter is still on its way, and any new one left `star` in `year`, and is filed under its
// recipient and the year that it's due.
pub spec fn Space.only_gained_from(self, was: Space, star: Star, year: Year) -> Bool {
  every key: Key {
    identical(@letters.row(key), was.letters.row(key))
      or (was.letters.row(key) is none
        and @letters.row(key) is some(letter)
        and letter.from == star
        and letter.left == year
        and key.1 == letter.to.name
        and key.0 == letter.due())
  }
}

// How many times a letter is on its way.
pub spec fn Space.copies(self, letter: Letter) -> Int {
  @letters.entries().count(entry => identical(entry.1, letter))
}

// Each dispatch is on its way once to each star that it's for, and nothing else has been added.
pub spec fn Space.has_gained(
  self,
  was: Space,
  from: Star,
  year: Year,
  outgoing: [Dispatch],
) -> Bool {
  every letter: Letter {
    @copies(letter) == was.copies(letter) + outgoing.count(it => it.calls_for(from, year, letter))
  }
}

// Every letter is filed under the year that it's due and its recipient.
pub spec fn Space.is_in_order(self) -> Bool {
  every key: Key {
    if @letters.row(key) is some(letter) { key.0 == letter.due() and key.1 == letter.to.name }
  }
}

pub fn Space.post(edit self, letter: Letter) {
  claim @only_gained_from(old self, letter.from, letter.left)
  claim every other: Letter {
    @copies(other) == (old self).copies(other) + if identical(other, letter) { 1 } else { 0 }
  }

  @posted += 1
  @letters.insert((letter.arrives(), letter.to.name, letter.from.name, @posted), letter)
}

pub fn Space.take_arrivals(edit self, year: Year, star: Star) -> List<Letter> {
  // It takes out all the letters that are filed under this year and star, and no others.
  claim every key: Key {
    identical(
      @letters.row(key),
      if key.0 == year and key.1 == star.name { none } else { (old @letters).row(key) },
    )
  }

  // Each is returned once.
  claim every letter: Letter {
    result.count(it => identical(it, letter)) == (old self).copies(letter) - @copies(letter)
  }

  // Those are just the letters that are due there then.
  claim if (old self).is_in_order() {
    every letter: Letter {
      @copies(letter)
        == if letter.to == star and letter.due() == year { 0 } else { (old self).copies(letter) }
    }
  }

  keys = @letters.keys_in(:under((year, star.name)))
  prove every key in keys { key.0 == year and key.1 == star.name }
  prove every key: Key {
    if @letters.row(key) is not none and key.0 == year and key.1 == star.name { keys.has(key) }
  }

  var arrivals = List<Letter>()
  for at, key in keys {
    invariant every other: Key {
      identical(
        @letters.row(other),
        if keys[..at].has(other) { none } else { (old @letters).row(other) },
      )
    }

    invariant every letter: Letter {
      arrivals.count(it => identical(it, letter)) == (old self).copies(letter) - @copies(letter)
    }

    invariant if (old self).is_in_order() {
      every letter in arrivals { letter.to == star and letter.due() == year }
    }

    arrived = @letters.get(key) else panic("the key was just listed")
    prove identical((old @letters).row(key), some(arrived))
    prove if (old self).is_in_order() { arrived.to.name == star.name and arrived.due() == year }
    proof stars.names_differ()
    arrivals.push(arrived)
    @letters.remove(key)
  }

  arrivals
}

// `year` is the year that a change ends in.
pub fn Space.guard_rules(self, before: Space, year: Year, edit tx: Tx) {
  keeps_time = @letters.all_changes(before.letters, (_, was, now) => match (was, now) {
    (none, some(posted)) => posted.left == year
    (some(delivered), none) => delivered.arrives() == year
    else => was == now
  })

  tx.guard_rule("a letter leaves now, never changes, and lands in its own year", keeps_time)
  tx.guard_rule("no letter is overdue", @letters.all().through(year).count() == 0)
}
