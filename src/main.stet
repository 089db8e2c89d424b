// fountain --listen HOST:PORT [--data DIR] [--beat TIME]
//
// The Bubbling Number Fountain, a shared sorting game that's played over TCP, a line at a time.
import cli
import net
import system
import tasks
import server/listener
import server/saved_state
import ./feed
import ./fountain { Fountain, database }
import ./joining
import ./pump
import ./rests { Rests, RestTracker }
import ./session { Session }
import ./talk

// Session.run proves whose name a move is made under, so there must be no way round it.
claim never uses Fountain.build except [Session.run]
claim never uses Fountain.remove except [Session.run]
claim never uses Fountain.renew except [Session.run]
claim never uses Fountain.commit except [Session.run]
claim never uses Fountain.challenge except [Session.run]

// A move that was saved in any other way would have its reply overtake earlier news.
claim never uses fountain.save except [session.make_move, joining.sign_up, pump.run]

// A beat's row counts toward idleness, so no player may choose it or hurry it.
claim never uses Fountain.beat except [pump.run]

type Beat = Duration where it >= 10ms, "has to be at least 10ms"

data Options is cli.Cli {
  listen: net.Address,  // where players connect
  data: cli.File?,      // the folder that holds the fountain (data by default)
  beat: Beat = 5s,      // how often the fountain releases a row of its own
}

fn serve(address: net.Address, beat: Beat) {
  has_listened = listener.serve(
    address.host,
    address.port,
    talk.options,
    port => Console.line("listening on {address.line_with_port(port)}"),
    connection => talk.handle_connection(edit connection),
    talk.send_goodbye,
    background: () => { _ = tasks.all(() => pump.run(beat), feed.follow_news) },
  )
  if not has_listened { tasks.quit(1) }
}

fn main() {
  system.private_file_modes()
  options = cli.read<Options>("fountain")
  folder: Path = options.data?.path() else "data"
  with saved_state.Store = database.open_in(folder, saved_state.Options {}), Rests = RestTracker() {
    database.upkeep().run(() => serve(options.listen, options.beat))
  }
}
