// Pushes a journal's entries to a connection, and keeps track of which its owner has confirmed.
import error
import server/listener
import server/saved_state { Watch }
import server/store
import ./bookmarks { LiveBookmarks }
import ./galaxy { database }
import ./protocol { max_line_size }
import ./reports
import ./stars { Star }

const entries_per_write = 100

// One connection's place in its star's journal.
pub type Feed {
  star: Star,
  shown: Int,  // The latest entry that it has been told of, by a push or the notice.
  // For each line that's been seen waiting to be read, the latest entry that it can confirm.
  typed_ahead: Deque<Int> = Deque(),
  // The same for any other line: what `shown` was when the socket was last found to be empty.
  shown_when_quiet: Int = 0,
  has_stopped: Bool = false,  // Once a read has failed, the rest waits for the owner's return.
}

// Sends the notice, if any entries are unconfirmed.
pub fn open(edit connection: listener.Connection, star: Star) -> Feed {
  bookmark = bookmarks.current(star)
  var feed = Feed { star, shown: bookmark.confirmed }
  notice = reports.notice(bookmark)
  if notice != "" { feed.send(edit connection, notice, bookmark.shown) }
  feed
}

// Sends the entries that this connection hasn't been told of.
pub fn Feed.show_news(edit self, edit connection: listener.Connection) {
  while not @has_stopped and @shown < database.state().journals.size(@star) {
    (star, first) = (@star, @shown + 1)
    page = store.read_state(
      database.state(),
      galaxy => galaxy.journals.page(star, first, entries_per_write),
    ) catch failure {
      return @stop(edit connection, failure)
    }

    // Sending comes first, so a failure here can repeat an entry's line but can't hide one.
    @send(edit connection, reports.entries(page), @shown + page.size)
    LiveBookmarks.note_shown(star, @shown)
    bookmarks.save(star)
  }
}

// The watch is due when there's more to push. Returns none if nothing more will be.
pub fn Feed.watch(edit self, edit connection: listener.Connection) -> Watch? {
  if @has_stopped { return none }
  (star, shown) = (@star, @shown)
  database.watch(galaxy => galaxy.journals.size(star) > shown) catch failure {
    @stop(edit connection, failure)
    return none
  }
}

fn Feed.stop(edit self, edit connection: listener.Connection, failure: error.Error) {
  Log.line("can't push a journal: {failure}")
  @has_stopped = true
  connection.send(reports.unreadable(@shown + 1))
}

// Sends `lines`, which tell of the entries up to the one numbered `last`.
fn Feed.send(edit self, edit connection: listener.Connection, lines: [u8], last: Int) {
  // The last newline is held back while the input is looked at. A look before the lines would miss
  // what comes as they're sent, and one after them would take a quick answer for an early line.
  connection.send(lines[..lines.size - 1])
  connection.flush()
  @shown = last
  for _ in @typed_ahead.size..count_waiting_lines(edit connection) {
    @typed_ahead.push_back(@shown_when_quiet)
  }

  @note_if_quiet(connection)
  connection.send(lines[lines.size - 1..])
  connection.flush()
}

// If the socket is empty, whatever comes from it later came after all that has been sent.
fn Feed.note_if_quiet(edit self, connection: listener.Connection) {
  if @shown_when_quiet < @shown and Net.peek(connection.socket) is :quiet {
    @shown_when_quiet = @shown
  }
}

// This reads only a little way ahead, so more lines may be waiting in the socket.
fn count_waiting_lines(edit connection: listener.Connection) -> Int {
  while connection.buffered_size() <= max_line_size and Net.peek(connection.socket) is :has_input {
    connection.fill_buffer() catch _ { break }  // The next read will meet the same end.
  }

  input = connection.buffered()
  unfinished = input.cut_last('\n').1 else input
  input.count(byte => byte == '\n') + if unfinished.size > max_line_size { 1 } else { 0 }
}

// Call this once for each line that's read, before replying to it.
pub fn Feed.confirm(edit self, connection: listener.Connection) {
  number = @typed_ahead.pop_front() else @shown_when_quiet
  LiveBookmarks.note_confirmed(@star, number)

  // The socket can be empty for a moment in the middle of a script, so the buffer has to be too.
  if connection.buffered_size() == 0 { @note_if_quiet(connection) }
}
