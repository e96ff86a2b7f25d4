// Pushes a journal's entries to a connection, and keeps track of which its owner has confirmed.
//
// The rule is that a line confirms only the entries that had been sent when it reached the server.
// That may be long before it's read, as in a piped script, so a feed can't just confirm `shown`.
// Nor can it see when a line came, but only whether the socket is empty now. So it goes like this:
// - `shown` rises with each push, and with the notice.
// - `shown_when_quiet` catches up with `shown` only when the socket is found empty. Any line that
//   comes later came after those entries, and confirms them.
// - Lines that are already in the buffer at a push came too soon for that. So first, each gets a
//   place in `typed_ahead`, which holds `shown_when_quiet` as it was, and confirms only that much.
// If a script is too long for the buffer, the socket isn't empty, and `shown_when_quiet` stays put.
// A line may then confirm less than it could have, but never more.
//
// A push's bookmark is saved as soon as it's sent. A confirmation's is left to `talk.attend`, which
// saves it after the line's reply, so that trouble with the disk can't hold up or change that. It
// saves in two places, since a line that has confirmed may end in a failure instead of a reply, as
// one that's too long does.
import error
import server/listener
import server/saved_state { Watch }
import server/store
import ./bookmarks { LiveBookmarks }
import ./galaxy { database }
import ./protocol { max_line_size }
import ./reports
import ./stars { Star }

const entries_per_write = 100

// One connection's place in its star's journal. The star's bookmark covers all of its connections.
pub type Feed {
  star: Star,
  shown: Int,                         // The latest entry that this connection has been told of.
  typed_ahead: Deque<Int> = Deque(),  // The latest entry that each line in the buffer can confirm.
  shown_when_quiet: Int = 0,          // The same for any line that hasn't been counted there.
  has_stopped: Bool = false,          // After a failed read, the rest waits for the owner's return.
}

// Sends the notice, if any entries are unconfirmed.
pub fn open(edit connection: listener.Connection, star: Star) -> Feed {
  bookmark = bookmarks.current(star)
  var feed = Feed { star, shown: bookmark.confirmed }
  notice = reports.notice(bookmark)
  if notice != "" { feed.send(edit connection, notice, bookmark.shown) }
  feed
}

// Sends the entries that this connection hasn't been told of.
pub fn Feed.show_news(edit self, edit connection: listener.Connection) {
  while not @has_stopped and @shown < database.state().journals.size(@star) {
    (star, first) = (@star, @shown + 1)
    page = store.read_state(
      database.state(),
      galaxy => galaxy.journals.page(star, first, entries_per_write),
    ) catch failure {
      return @stop(edit connection, failure)
    }

    // Sending comes first, so a failure here can repeat an entry's line but can't hide one.
    @send(edit connection, reports.entries(page), @shown + page.size)
    LiveBookmarks.note_shown(star, @shown)
    bookmarks.save(star)
  }
}

// The watch is due when there's more to push. Returns none if nothing more will be.
pub fn Feed.watch(edit self, edit connection: listener.Connection) -> Watch? {
  if @has_stopped { return none }
  (star, shown) = (@star, @shown)
  database.watch(galaxy => galaxy.journals.size(star) > shown) catch failure {
    @stop(edit connection, failure)
    return none
  }
}

fn Feed.stop(edit self, edit connection: listener.Connection, failure: error.Error) {
  Log.line("can't push a journal: {failure}")
  @has_stopped = true
  connection.send(reports.unreadable(@shown + 1))
}

// Sends `lines`, which tell of the entries up to the one numbered `last`.
fn Feed.send(edit self, edit connection: listener.Connection, lines: [u8], last: Int) {
  // The last newline is held back while the input is looked at. A look before the lines would miss
  // what comes as they're sent, and one after them would take a quick answer for an early line.
  connection.send(lines[..lines.size - 1])
  connection.flush()
  @shown = last
  for _ in @typed_ahead.size..count_waiting_lines(edit connection) {
    @typed_ahead.push_back(@shown_when_quiet)
  }

  @note_if_quiet(connection)
  connection.send(lines[lines.size - 1..])
  connection.flush()
}

// If the socket is empty, whatever comes from it later came after all that has been sent.
fn Feed.note_if_quiet(edit self, connection: listener.Connection) {
  if @shown_when_quiet < @shown and Net.peek(connection.socket) is :quiet {
    @shown_when_quiet = @shown
  }
}

// This reads only a little way ahead, so more lines may be waiting in the socket.
fn count_waiting_lines(edit connection: listener.Connection) -> Int {
  while connection.buffered_size() <= max_line_size and Net.peek(connection.socket) is :has_input {
    connection.fill_buffer() catch _ { break }  // The next read will meet the same end.
  }

  input = connection.buffered()
  whole_lines = input.count(byte => byte == '\n')

  // A line arrives with its newline, unless it's already too long. That one will be refused and
  // will confirm entries with no more input, so it has arrived too.
  unfinished = input.cut_last('\n').1 else input
  if unfinished.size > max_line_size { whole_lines + 1 } else { whole_lines }
}

// Call this once for each line that's read, before replying to it.
pub fn Feed.confirm(edit self, connection: listener.Connection) {
  number = @typed_ahead.pop_front() else @shown_when_quiet
  LiveBookmarks.note_confirmed(@star, number)

  // The socket can be empty for a moment in the middle of a script, so the buffer has to be too.
  if connection.buffered_size() == 0 { @note_if_quiet(connection) }
}
