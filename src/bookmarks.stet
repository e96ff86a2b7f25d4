// Keeps each star's `Bookmark`, which says how far its owner has got through their journal.
//
// A bookmark is kept in two places. Connections move the one in memory at once, and `save` brings
// the one in the galaxy up to it afterward. A player may be back before that has finished, or it
// may fail, so the current bookmark is the further of the two. A restart leaves only the saved one.
import server/rules
import ./galaxy { database }
import ./journal { Bookmark }
import ./stars { Star }

pub fn current(star: Star) -> Bookmark {
  LiveBookmarks.get(star).furthest(database.state().journals.bookmark(star))
}

// If this fails, the next call tries again.
pub fn save(star: Star) {
  saved = database.state().journals.bookmark(star)
  latest = LiveBookmarks.get(star).furthest(saved)
  if latest == saved { return }

  // This records what has already happened, so a shutdown mustn't cancel it.
  as_cleanup(
    () => database.change(rules.no_caller(), (galaxy, _) => galaxy.save_bookmark(star, latest))
  ) catch failure {
    Log.line("can't save how much of a journal was shown: {failure}")
  }
}

// ## The bookmarks in memory, which all connections share

pub shared port LiveBookmarks = Memory { get, note_shown, note_confirmed }

default LiveBookmarks = Memory()

const at_the_start = Bookmark { shown: 0, confirmed: 0 }

pub type Memory { by_star: Map<Star, Bookmark> = Map() }

pub fn Memory.new() -> Memory { Memory {} }

// This knows only of what has been noted since the server started.
pub fn Memory.get(self, star: Star) -> Bookmark { @by_star.get(star) else at_the_start }

pub fn Memory.note_shown(edit self, star: Star, number: Int) {
  edit bookmark = @by_star.get_or_insert(star, at_the_start)
  bookmark.shown = max(bookmark.shown, number)
}

// An entry that's confirmed has been shown too.
pub fn Memory.note_confirmed(edit self, star: Star, number: Int) {
  edit bookmark = @by_star.get_or_insert(star, at_the_start)
  bookmark = bookmark.furthest(Bookmark { shown: number, confirmed: number })
}
