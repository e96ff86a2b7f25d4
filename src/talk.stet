// Handles one connection. A reply's last line begins with "ok" or "no". Journal entries
// are sent as they happen, and begin with "#".
import error
import net
import server/listener
import server/rules
import server/saved_state
import server/store
import ./bookmarks { LiveBookmarks }
import ./feeds { Feed }
import ./galaxy { Galaxy, database }
import ./journal { Journals }
import ./lobby { Denial, Owner }
import ./play
import ./protocol { Mistake, Query, max_line_size }
import ./reports
import ./settlement { Command }

pub const options: listener.Options = listener.Options {
  idle_timeout: 5m,
  shutdown_timeout: 4s,
  files_per_connection: 0,
  memory_per_connection: 512 << 10,
}

pub fn handle_connection(edit connection: listener.Connection, joins_per_day: Int) {
  // Nothing of the galaxy is read until a client has a star, except to find it one.
  claim never uses saved_state.Store except [lobby.join, lobby.resume, attend]
  claim never uses LiveBookmarks except [attend]
  claim never uses Galaxy.free_stars except [lobby.join]

  // Only the code that tried a change may say whether it was made.
  claim never uses describe_outage except [admit, carry_out]

  connection.send(protocol.banner)
  {
    owner = admit(edit connection, joins_per_day) else return
    attend(edit connection, owner)
  } catch :closed {
    if connection.buffered_size() == 0 { fail listener.EndReason.closed }

    // What's left may be a line that was cut short, so it isn't run.
    connection.send("no: that line had no newline, so nothing was done\n")
  }
}

// Returns none if the connection should close.
fn admit(edit connection: listener.Connection, joins_per_day: Int) -> Owner? {
  loop {
    connection.mark_idle()
    line = connection.read_line(max_line_size).utf8_lossy()
    entrance = protocol.parse_entrance(line) catch mistake {
      connection.send(describe_mistake(mistake))
      continue
    }

    match entrance {
      some(:join(name)) => {
        (owner, key) = lobby.join(name, connection.source(), joins_per_day) catch e {
          connection.send(match e {
            Denial(denial) => "no: {denial}\n"
            error.Error(failure) => describe_outage(failure)
          })

          return none
        }

        connection.send(
          "You have founded {name} at {owner.star.title()}.\n"
            + "Keep this line, which is your only way back: resume {key}\n"
            + "Type `help` to see what you can do.\n"
        )
        return owner
      }
      some(:resume(key)) => {
        owner = lobby.resume(connection.socket, key) catch denial {
          connection.send("no: {denial}\n")
          return none
        }

        connection.send("Welcome back to {owner.star.title()}.\n")
        return owner
      }
      some(:help) => connection.send("{protocol.banner}{protocol.help}ok\n")
      some(:blank) => {}
      some(:quit) => {
        connection.send("bye\n")
        return none
      }
      // The client may be speaking another protocol, so its later lines mustn't run as commands.
      none => {
        connection.send("no: connect again, and begin with `join NAME` or `resume KEY`\n")
        return none
      }
    }
  }
}

// This fails only if the connection ends, so an entry that can't be read doesn't shut a player out.
fn attend(edit connection: listener.Connection, owner: Owner) fails listener.EndReason {
  // A connection only looks from its owner's star, and only acts there. package.stet keeps the
  // galaxy's other methods out of its reach.
  claim before Galaxy.home(_, star) { star == owner.star }
  claim before Galaxy.observe(_, observer, _) { observer == owner.star }
  claim before Galaxy.obey(_, star, _) { star == owner.star }
  claim before Journals.size(_, star) { star == owner.star }
  claim before Journals.page(_, star, _, _) { star == owner.star }
  claim before Journals.latest_with(_, star, _, _, _) { star == owner.star }
  claim before Journals.all_with(_, star, _, _, _) { star == owner.star }
  claim before Journals.bookmark(_, star) { star == owner.star }
  claim before Journals.move_bookmark(_, star, _) { star == owner.star }
  claim before LiveBookmarks.get(star) { star == owner.star }
  claim before LiveBookmarks.note_shown(star, _) { star == owner.star }
  claim before LiveBookmarks.note_confirmed(star, _) { star == owner.star }
  claim never uses lobby.join
  claim never uses lobby.resume

  // Nothing is added to a reply, a push or the notice, and nothing else is sent.
  claim before listener.Connection.send(_, text) { is_for_player(text) }
  claim never uses network.io except [
    listener.Connection.send,
    listener.Connection.flush,
    listener.Connection.read_line,
    listener.Connection.read_line_or,
    listener.Connection.fill_buffer,
    Net.peek,
  ]

  // Whatever the store does next, a command's reply is sent unless the connection has ended.
  claim after carry_out(_, _) returned reply {
    listener.Connection.send(_, reply) called
      or listener.Connection.send failed
      or listener.Connection.flush failed
  }

  connection.idle_timeout = forever  // A player may only listen.
  connection.read_timeout = 5m
  var feed = feeds.open(edit connection, owner.star)
  connection.send(ask(owner, :status))
  loop {
    feed.show_news(edit connection)

    // What a line confirms is saved afterward, whether it's answered or fails. feeds.stet says why.
    outcome = answer_next_line(edit connection, owner, edit feed) catch failure {
      bookmarks.save(owner.star)
      fail failure
    }

    if outcome is not :news_came { bookmarks.save(owner.star) }
    if outcome is :quit { return }
  }
}

spec fn is_for_player(text: [u8]) -> Bool {
  (any ask(_, _) returned reply { text == reply.bytes })
    or (any carry_out(_, _) returned reply { text == reply.bytes })
    or (any describe_mistake(_) returned reply { text == reply.bytes })
    or (any reports.entries(_) returned lines { is_part_of(text, lines) })
    or (any reports.notice(_) returned line { is_part_of(text, line) })
    or (any reports.unreadable(_) returned line { text == line.bytes })
    or text == "bye\n".bytes
}

// A feed sends its last newline by itself.
spec fn is_part_of(text: [u8], lines: [u8]) -> Bool {
  lines.size > 0 and (text == lines[..lines.size - 1] or text == lines[lines.size - 1..])
}

type Outcome = answered | quit | news_came

fn answer_next_line(
  edit connection: listener.Connection,
  owner: Owner,
  edit feed: Feed,
) -> Outcome {
  // No command is turned away here.
  claim after protocol.parse(_) returned :command(command) { carry_out(_, command) called }

  typed = read_line_or_news(edit connection, edit feed) catch :too_long {
    feed.confirm(connection)
    fail listener.EndReason.too_long
  }

  line = typed else return :news_came
  feed.confirm(connection)
  request = protocol.parse(line.utf8_lossy()) catch mistake {
    connection.send(describe_mistake(mistake))
    return :answered
  }

  match request {
    :query(query) => connection.send(ask(owner, query))
    :command(command) => {
      reply = carry_out(owner, command)
      feed.show_news(edit connection)  // This has what the command sent.
      connection.send(reply)
    }
    :quit => {
      connection.send("bye\n")
      return :quit
    }
  }

  :answered
}

// Returns none if news comes first.
fn read_line_or_news(edit connection: listener.Connection, edit feed: Feed) -> List<u8>? {
  watch = feed.watch(edit connection)
  connection.mark_idle()
  news = watch else return connection.read_line(max_line_size)
  connection.read_line_or(max_line_size, news.key, () => news.is_due())
}

fn describe_mistake(mistake: Mistake) -> Text uses nothing { "no: {mistake.message}\n" }

fn ask(owner: Owner, query: Query) -> Text {
  // The reply is just `play.answer`'s, which locality.stet proves is local, unless the read fails.
  claim (any store.read_state<Galaxy, Text>(_, _) returned report { result == report })
    or (store.read_state failed and result == "no: the server can't read your journal now\n")

  star = owner.star
  store.read_state(database.state(), galaxy => {
    claim any play.answer(_, whose, asked) returned report {
      whose == star and asked == query and result == report
    }

    play.answer(galaxy, star, query)
  }) catch failure {
    Log.line("can't read a journal: {failure}")
    "no: the server can't read your journal now\n"
  }
}

// Returns once the command's effects are on disk.
fn carry_out(owner: Owner, command: Command) -> Text {
  // The reply is just `play.carry_out`'s, unless the store fails.
  claim (any play.carry_out(_, whose, done) returned reply {
    whose == owner.star and done == command and result == reply
  })
    or (saved_state.Database.change failed
      and any describe_outage(_) returned reply { result == reply })

  star = owner.star
  database.change(
    rules.no_caller(),
    (galaxy, _) => play.carry_out(edit galaxy, star, command),
  ) catch failure {
    describe_outage(failure)
  }
}

// `failure` has to be that of the change that the reply is about.
fn describe_outage(failure: error.Error) -> Text uses Log {
  Log.line("the store failed: {failure}")
  if failure.had_no_effect() {
    return "no: the server can't do that now, and nothing was changed\n"
  }

  "no: the server had trouble with its disk, so check whether that was done\n"
}

pub fn send_goodbye(socket: net.Conn, reason: listener.EndReason) {
  claim never uses saved_state.Store

  match reason {
    :full => _ = Net.write(socket, "bye: the server is full\n")
    :draining => _ = Net.write(socket, "bye: the server is stopping, and time with it\n")
    :idle => _ = Net.write(socket, "bye: you were silent for too long\n")
    :too_long => _ = Net.write(socket, "bye: that line is too long\n")
    :stopped(_) | :closed | :aborted => {}
  }
}
