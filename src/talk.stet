// Reads one connection's lines, and decides when it's sent its replies and its news.
import net
import server/listener
import ./feed { Feed, arrived }
import ./rests { Rests }
import ./session { Session }

const max_line_size = 256
const idle_timeout = 30m

const welcome = """
  Welcome to the Bubbling Number Fountain!
  Type help for the commands, or join NAME to play.
  """

pub const options: listener.Options = listener.Options {
  idle_timeout,
  read_timeout: 5m,
  shutdown_timeout: 4s,
  files_per_connection: 0,
  // It takes this to list every failure, or catch up on the news.
  memory_per_connection: 300 << 10,
}

pub fn handle_connection(edit connection: listener.Connection) {
  // Nothing is still held back while a command runs, where a slow disk would delay it and a crash
  // would lose it.
  claim before Session.answer(_, _, _) {
    after listener.Connection.send(_, _) returned _ { listener.Connection.flush returned _ }
  }

  // Each line that's answered has woken the fountain since it was read.
  claim before Session.answer(_, _, _) {
    after read_line_or_news returned _ { Rests.wake called }
  }

  _visit = Rests.arrive()
  var session = Session(connection.source()), feed = Feed()

  say(edit connection, "{welcome}\n")
  while not session.is_over {
    say(edit connection, feed.catch_up(session.audience()))
    line = read_line_or_news(edit connection, feed, session.is_watching) else continue
    if line.trim().is_empty() { continue }
    Rests.wake()

    // A rest that began just as this line arrived mustn't be announced after its reply.
    var news = feed.catch_up(session.audience())
    reply = session.answer(line, connection.socket)

    // A move's reply also follows the news of all that was saved before it.
    if reply.events_before is some(end) { news += feed.advance_to(end, session.audience()) }
    say(edit connection, "{news}{reply.text}\n")
  }
}

// By itself, `send` holds text back for as long as more commands are waiting.
fn say(edit connection: listener.Connection, text: Str) {
  connection.send(text)
  connection.flush()
}

// Returns none if there's news before a whole line has arrived.
fn read_line_or_news(
  edit connection: listener.Connection,
  feed: Feed,
  is_watching: Bool,
) -> List<u8>? {
  connection.idle_timeout = if is_watching { forever } else { idle_timeout }
  connection.mark_idle()  // A shutdown doesn't wait for a connection that is between commands.
  connection.read_line_or(max_line_size, arrived, () => feed.is_behind())
}

pub fn send_goodbye(socket: net.Conn, reason: listener.EndReason) {
  if reason is :too_long { Rests.wake() }  // That line gets a reply too.
  message = match reason {
    :full => "The fountain is too crowded."
    :idle => "You've been silent for a long time."
    :draining => "The fountain is closing."
    :too_long => "That line is too long."
    :stopped(_) | :closed | :aborted => return
  }

  _ = Net.write(socket, "! {message} Goodbye.\n")
}
