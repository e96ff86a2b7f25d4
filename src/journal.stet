// Each settlement's record of all that it has sent and received.
import server/saved_state { Tx }
import server/store
import ./letters { Dispatch, Letter }
import ./stars { Star, Year }

pub type Entry = sent(from: Star, year: Year, dispatch: Dispatch) | received(Letter)

// Each journal counts from 1 by itself. A count for the whole galaxy would reveal distant events.
pub data Numbered { number: Int, entry: Entry }

// How far an owner has got through their journal: the number of the latest entry that has been
// pushed to any of their connections, and of the latest that they've confirmed. A connection is
// told of entries in order, so there are no gaps.
pub data Bookmark { shown: Int, confirmed: Int }

pub fn Bookmark.furthest(self, other: Bookmark) -> Bookmark {
  Bookmark { shown: max(@shown, other.shown), confirmed: max(@confirmed, other.confirmed) }
}

// An entry, seen as a letter to or from one other star.
pub data Passage { number: Int, letter: Letter }

// Finds an entry by the journal's star, the star at the other end, and the year it was recorded.
data EntryIndexes { correspondence: store.Index<(Text, Text, Year)> }

EntryIndexes is store.Indexes<(Text, Int), Entry> {
  fn add_keys(edit self, key: (Text, Int), entry: Entry) {
    match entry {
      :sent(from, year, dispatch) => {
        for to in dispatch.recipients(from) { @correspondence.add((key.0, to.name, year)) }
      }
      :received(letter) => @correspondence.add((key.0, letter.from.name, letter.arrives()))
    }
  }
}

pub type Journals {
  // On disk, since nothing is dropped however long an owner is away.
  entries: store.Table<(Text, Int), Entry, store.OnDisk, EntryIndexes> = store.Table(),
  sizes: store.Table<Text, Int> = store.Table(),
  last_shown: store.Table<Text, Int> = store.Table(),
  last_confirmed: store.Table<Text, Int> = store.Table(),
}

pub Journals is store.Tables

pub fn Journals.new() -> Journals { Journals {} }

pub fn Journals.size(self, star: Star) -> Int { @sizes.get(star.name) else 0 }

pub spec fn Journals.entry(self, star: Star, number: Int) -> Entry? {
  if Int.min_value() <= number <= Int.max_value() {
    @entries.row((star.name, number))
  } else {
    none
  }
}

// How many times a letter has been received, in all the journals.
pub spec fn Journals.receipts(self, letter: Letter) -> Int {
  @entries.sum(entry => if identical(entry, :received(letter)) { 1 } else { 0 })
}

// Each of `arrivals` has been received once more, and no other letter has.
pub spec fn Journals.counts_in(self, was: Journals, arrivals: [Letter]) -> Bool {
  every letter: Letter {
    @receipts(letter) == was.receipts(letter) + arrivals.count(it => identical(it, letter))
  }
}

// No entry was changed or lost, and no journal but `star`'s gained any.
pub spec fn Journals.only_grew_at(self, was: Journals, star: Star) -> Bool {
  identical(@last_shown, was.last_shown)
    and identical(@last_confirmed, was.last_confirmed)
    and @size(star) >= was.size(star)
    and (every other: Star { other == star or @size(other) == was.size(other) })
    and every key: (Text, Int) {
      identical(@entries.row(key), was.entries.row(key))
        or (key.0 == star.name
          and was.size(star) < key.1 <= @size(star)
          and was.entries.row(key) is none)
    }
}

pub fn Journals.record(edit self, star: Star, entry: Entry) {
  claim @only_grew_at(old self, star)
  claim @size(star) == (old self).size(star) + 1
  claim identical(@entry(star, @size(star)), some(entry))
  claim every letter: Letter {
    @receipts(letter)
      == (old self).receipts(letter) + if identical(entry, :received(letter)) { 1 } else { 0 }
  }

  number = @size(star) + 1
  @entries.insert((star.name, number), entry)
  @sizes.put(star.name, number)
}

// The entries that `star` has gained are `arrivals`, and then only what it has sent.
pub spec fn Journals.has_received(self, was: Journals, star: Star, arrivals: [Letter]) -> Bool {
  earlier = was.size(star)
  @size(star) >= earlier + arrivals.size
    and (every at, letter in arrivals {
      identical(@entry(star, earlier + at + 1), some(:received(letter)))
    })
    and every number in earlier + arrivals.size + 1..@size(star) + 1 {
      @entry(star, number) is some(:sent(_, _, _))
    }
}

// After its first `earlier` entries, `star`'s journal has just `outgoing`, as sent in `year`.
pub spec fn Journals.has_sent(
  self,
  star: Star,
  earlier: Int,
  year: Year,
  outgoing: [Dispatch],
) -> Bool {
  @size(star) == earlier + outgoing.size and every at, dispatch in outgoing {
    identical(@entry(star, earlier + at + 1), some(:sent(star, year, dispatch)))
  }
}

pub fn Journals.record_arrivals(edit self, star: Star, arrivals: [Letter]) {
  claim @only_grew_at(old self, star) and @has_received(old self, star, arrivals)
  claim @size(star) == (old self).size(star) + arrivals.size
  claim @counts_in(old self, arrivals)

  for at, letter in arrivals {
    invariant @size(star) == (old self).size(star) + at

    @record(star, :received(letter))
  }
}

// Returns at most `limit` entries, starting with the one numbered `first`.
pub fn Journals.page(self, star: Star, first: Int, limit: Int) -> List<Numbered> {
  claim every it in result { identical(@entry(star, it.number), some(it.entry)) }

  rows = @entries.all().under(star.name).from((star.name, first)).limit(limit).to_list()
  rows.map((((_, number), entry)) => Numbered { number, entry })
}

// Returns the last `limit` letters with another star that were recorded by `year`, oldest first.
pub fn Journals.latest_with(
  self,
  star: Star,
  other: Star,
  year: Year,
  limit: Int,
) -> List<Passage> {
  claim every passage in result { @has_passage(star, other, passage) }

  rows = @entries
    .all_by(it => it.correspondence)
    .under((star.name, other.name))
    .through((star.name, other.name, year))
  passages(rows.reversed().limit(limit).to_list(), star, other).reversed()
}

// Returns the letters with another star that were recorded from year `first` through `last`.
pub fn Journals.all_with(self, star: Star, other: Star, first: Year, last: Year) -> List<Passage> {
  claim every passage in result { @has_passage(star, other, passage) }

  rows = @entries
    .all_by(it => it.correspondence)
    .from((star.name, other.name, first))
    .through((star.name, other.name, last))
  passages(rows.to_list(), star, other)
}

spec fn Journals.has_passage(self, star: Star, other: Star, passage: Passage) -> Bool {
  match @entry(star, passage.number) {
    some(:sent(from, left, dispatch)) =>
      identical(passage.letter, dispatch.letter(from, other, left))
    some(:received(letter)) => identical(passage.letter, letter)
    none => false
  }
}

fn passages(rows: [((Text, Int), Entry)], star: Star, other: Star) -> List<Passage> {
  // A proof doesn't know which rows an index on disk gives, so this is checked on every call.
  require every ((owner, _), _) in rows { owner == star.name }

  rows.map((((_, number), entry)) => match entry {
    :sent(from, left, dispatch) => Passage { number, letter: dispatch.letter(from, other, left) }
    :received(letter) => Passage { number, letter }
  })
}

pub fn Journals.bookmark(self, star: Star) -> Bookmark {
  shown = @last_shown.get(star.name) else 0

  // In a galaxy that was saved before there were confirmations, all that was shown is confirmed.
  Bookmark { shown, confirmed: @last_confirmed.get(star.name) else shown }
}

// Neither number ever goes back, since an owner's connections may report out of order.
pub fn Journals.move_bookmark(edit self, star: Star, to: Bookmark) {
  spec was = (old self).bookmark(star)

  claim @bookmark(star).shown == max(was.shown, to.shown)
  claim @bookmark(star).confirmed == max(was.confirmed, to.confirmed)
  claim every other: Star {
    other == star or @bookmark(other) == (old self).bookmark(other)
  } by {
    stars.names_differ()
  }

  claim identical(self, Journals {
    ..old self,
    last_shown: @last_shown,
    last_confirmed: @last_confirmed,
  })

  latest = @bookmark(star).furthest(to)
  @last_shown.put(star.name, latest.shown)
  @last_confirmed.put(star.name, latest.confirmed)
}

// `year` is the year that a change ends in.
pub fn Journals.guard_rules(self, before: Journals, year: Year, edit tx: Tx) {
  is_timely = @entries.all_changes(before.entries, ((owner, _), was, now) => match (was, now) {
    (none, some(:received(letter))) => letter.to.name == owner and letter.arrives() == year
    (none, some(:sent(from, left, _))) => from.name == owner and left == year
    else => was == now
  })

  tx.guard_rule("a journal only gains what happens at its star, in the year it happens", is_timely)
}
