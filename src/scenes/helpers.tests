// What the scenes in this folder share. A scene runs the real main on a simulated network, disk and
// clock.
import server/scenarios {
  checkpoint, close, kill, wait, power_loss, send_sigterm, start, write_bytes, write_bytes_until,
}
import ../main

// ## The server

pub fn with_beat(beat: Str, scenario: fn()) {
  scenarios.run(main.main, settings: ["--listen", "127.0.0.1:8090", "--beat", beat], scenario)
}

// The beat is so slow that the fountain's random rows don't disturb the test.
pub fn with_server(scenario: fn()) { with_beat("100h", scenario) }

pub type Ending = shutdown | crash | power_cut

pub fn end_server(ending: Ending) {
  match ending {
    :shutdown => send_sigterm()
    :crash => kill()
    :power_cut => power_loss()
  }
}

// Waits until this long after `since`. Each exchange takes some time of its own.
pub fn wait_until(elapsed: Duration, since: scenarios.Checkpoint) {
  wait(elapsed - Duration.from_ms(checkpoint().at - since.at))
}

// ## Connections

fn lines_of(reply: scenarios.Reply) -> List<Text> {
  reply.bytes().utf8_lossy().lines().map(line => "{line}")
}

// Sends text on the named connection, which stays open, and returns the lines that arrive.
pub fn exchange(connection: Str, text: Str) -> List<Text> {
  lines_of(write_bytes(connection, text, 1s))
}

// Sends commands without waiting for their replies, and returns the lines that had already arrived.
pub fn post(connection: Str, commands: Str) -> List<Text> {
  lines_of(write_bytes_until(connection, "{commands}\n", 0s, _ => true))
}

pub fn listen(connection: Str) -> List<Text> { exchange(connection, "") }

pub fn connect(connection: Str) { _ = listen(connection) }

// Sends a command, and returns its reply without any news.
pub fn send(connection: Str, command: Str) -> Text {
  exchange(connection, "{command}\n").filter(line => not line.starts_with("*")).join("\n")
}

pub fn last_line(reply: Str) -> Text { reply.lines().last() else "" }

// ## Players

// The line that a reply tells its player to come back with.
pub fn sign_in_line(reply: Str) -> Text {
  rest = reply.cut_text("keep this line: ").1 else panic("no key in: {reply}")
  rest.cut('\n').0
}

// Signs up on a connection of the same name, and returns the line that signs in again.
pub fn join(name: Str) -> Text {
  connect(name)
  sign_in_line(send(name, "join {name}"))
}

// Signs in on a new connection, with the line that `join` returned for this name.
pub fn sign_in(connection: Str, name: Str, line: Str) {
  connect(connection)
  expect send(connection, line) == "Welcome back, {name}."
}

// Starts the server again after it has ended, and signs these players back in.
pub fn come_back(returns: [(Text, Text)]) {
  start([])
  for (name, line) in returns {
    close(name)
    sign_in(name, name, line)
  }
}

// ## Moves

pub fn challenge(name: Str, row: Str) -> Text { last_line(send(name, "challenge {row}")) }

// Returns what the reply to a build or a removal says after its first line.
pub fn reward(name: Str, command: Str) -> Text { send(name, command).cut('\n').1 else "" }

// Has a team of new players release a row that comes out in order, within their pace. The usual
// row swaps only at 4 E F.
pub fn wear(team: Str, times: Size, row: Str = "1 2 3 4 6 5") {
  connect(team)
  commands = List.filled_by(times, i => {
    if i % 5 == 0 { "join {team}{i}\nchallenge {row}" } else { "challenge {row}" }
  })

  expect send(team, commands.join("\n")).count("The gates held.") == times
}

// ## Refusals

pub const needs_a_name = "! You need a name for that. Try: join NAME"
pub const too_fast = "! Not so fast. Wait a little, and try again."
pub const no_such_gate = "! There's no such gate. Try: look"
pub const not_yours = "! Only its builder can remove that gate, unless it goes idle."

pub const plan_usage =
  "! Try: plan, plan build, plan remove, plan try, plan drop, plan clear, or commit"
