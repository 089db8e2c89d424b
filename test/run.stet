// Plays the largest game on the built server, over real sockets. The scenes all play one saved
// game, in the order that main gives. Each starts and stops its own servers, and says what it needs
// of the game and what it leaves.
// It's run in an empty folder, with the program's path in PROGRAM and a free port in PORT.
import exec
import net
import settings
import tasks

const watcher_count = 500
const flooder_count = 400
const challenges_each = 5
const resting = "* The fountain is resting. Send any command to wake it."

const perfect_gates = [
  "1 a f", "1 b d", "1 c e", "2 b c", "2 d e", "3 a d", "3 c f", "4 a b", "4 c d", "4 e f", "5 b c",
  "5 d e",
]

// With these too, there's no room for another gate.
const spare_gates = [
  "2 a f", "3 b e", "5 a f", "6 a b", "6 c d", "6 e f", "7 a f", "7 b c", "7 d e", "8 a b", "8 c d",
  "8 e f",
]

// What `look` says of the game at the two stages that scenes begin from.
const wrecked = "sorts 1 of the 720 arrangements, and has 719 failures to fix."
const perfect = "sorts 720 of the 720 arrangements, and has 0 failures to fix."

// ## Helpers

fn port() -> net.Port { settings.port("PORT") else panic("PORT isn't set") }

fn start_server(beat: Str, variables: [exec.EnvVar] = []) -> exec.Child {
  program = Env.get("PROGRAM") else panic("PROGRAM isn't set")
  command = exec.any_program(program, ["--listen", "127.0.0.1:{port()}", "--beat", beat])
  :started(server) = exec.start(command, exec.Start {
    output: :pipe,
    error: :inherit,
    settings: variables,
  }) else panic("the server didn't start")

  if Exec.stream(server, :output)?.next() is none { panic("the server didn't start") }
  server
}

fn stop_cleanly(server: exec.Child) {
  if exec.stop(server, :term, 10s) is not :exited(0) { panic("the server didn't stop cleanly") }
}

// Reads until `ending` has arrived, and returns all that came.
fn read_until(client: net.Conn, ending: Str) -> Text {
  var text = ""
  while not text.contains(ending) {
    text.add((client.next() else panic("expected {ending}, but got {text}")).utf8_lossy())
  }

  text
}

fn connect(commands: Str) -> net.Conn {
  client = net.connect("127.0.0.1", port())
  client.add("{commands}\n".bytes)
  client
}

// Sends commands on a connection of their own, and returns all that comes back.
fn visit(commands: Str) -> Text { read_until(connect("{commands}\nquit"), "Goodbye.") }

fn must_contain(text: Str, wanted: Str) {
  if not text.contains(wanted) { panic("expected {wanted}, but got {text}") }
}

fn must_be(stage: Str) { must_contain(visit("look"), stage) }

fn must_have_unworn_gates() {
  picture = visit("look")
  if picture.count("50 swaps left  by planner") != 24 {
    panic("expected 24 unworn gates of the planner's, but got {picture}")
  }
}

// A challenge for each arrangement of the six largest numbers.
fn all_challenges() -> List<Text> {
  var lines: List<Text> = ["challenge"]
  for _ in 0..6 {
    lines = lines.flat_map(line => {
      ["94", "95", "96", "97", "98", "99"]
        .filter(number => not line.contains(number))
        .map(number => "{line} {number}")
    })
  }

  lines
}

// Has a team of new players send these challenges all at once, and returns how many were paid.
fn release_together(team: Str, challenges: [Text]) -> Int {
  tasks
    .map_index(challenges.size / challenges_each, i => {
      own = challenges[i * challenges_each..(i + 1) * challenges_each]
      visit("join {team}{i}\n{own.join("\n")}").count("and earn 1 point!")
    })
    .sum()
}

// The watchers stop reading, which mustn't hold anyone else up.
fn gather_watchers() -> List<net.Conn> {
  var watchers = List<net.Conn>()
  for _ in 0..watcher_count { watchers.push(connect("watch")) }
  for watcher in watchers { _ = read_until(watcher, "To stop: unwatch") }
  watchers
}

fn for_every_gate(verb: Str) -> Text { perfect_gates.map(gate => "{verb} {gate}").join("\n") }

// The mender takes their gates out, and a new team finds every failure again, with a kill partway.
// Returns the server that's left running.
fn break_again(sign_in: Str, team: Str, challenges: [Text]) -> exec.Child {
  first_server = start_server("1h")
  must_be(perfect)
  must_contain(visit("{sign_in}\n{for_every_gate("remove")}\nlook"), "sorts 1 of the 720")
  _ = release_together(team, challenges[..360])
  _ = exec.stop(first_server, :kill, 10s)

  server = start_server("1h")
  _ = release_together("{team}more", challenges[360..])
  server
}

// ## Scenes

// Every gate wears out, and all 719 failures are found in front of a crowd, with a kill partway.
// It needs a new game, and leaves a wrecked fountain.
fn find_every_failure(challenges: [Text]) {
  first_server = start_server("10ms")

  // The fountain only runs while someone is connected, and commands keep coming.
  _bystander = connect("help")
  while not visit("look").contains("sorts 1 of the 720") { _ = tasks.sleep(100ms) }
  var paid = release_together("early", challenges[..360])
  _ = exec.stop(first_server, :kill, 10s)

  server = start_server("1s")
  _watchers = gather_watchers()
  paid += release_together("late", challenges[360..])
  if paid != 719 { panic("{paid} failures were paid for") }
  must_contain(visit("failures"), "719 failures to fix.")
  stop_cleanly(server)
}

// On a small server, many clients ask for the longest reply and never read it. That mustn't cost a
// player their connection.
// It needs a wrecked fountain, and leaves that as it was.
fn play_through_a_flood() {
  server = start_server("1s", [exec.EnvVar { name: "STET_MEMORY", value: "32M" }])
  must_be(wrecked)
  player = connect("help")
  _ = read_until(player, "scores, help, quit")

  var flooders = List<net.Conn>()
  for _ in 0..flooder_count {
    flooders.push(connect("failures\n".repeat(200)) catch _ { continue })  // It may be turned away.
  }

  for _ in 0..100 {
    player.add("failures\n".bytes)
    _ = read_until(player, "719 failures to fix.")
    _ = tasks.sleep(20ms)
  }

  flooders.clear()
  stop_cleanly(server)
}

// One builder, the mender, fixes every failure. This returns the line that signs them in again.
// It needs a wrecked fountain, and leaves a perfect one, whose gates are all the mender's.
fn mend() -> Text {
  server = start_server("1s")
  must_be(wrecked)
  watchers = gather_watchers()
  mended = visit("join mender\n{for_every_gate("build")}\nscores\nlook")
  must_contain(mended, "You have 719 points.")
  must_contain(mended, perfect)
  _ = read_until(watchers[0], "* mender built 5 D E")
  stop_cleanly(server)

  rest = mended.cut_text("keep this line: ").1 else panic("no key in {mended}")
  rest.cut('\n').0
}

// Fixing them a second time earns the mender nothing more.
// It needs the mender's perfect fountain, and leaves another like it.
fn mend_again(sign_in: Str, challenges: [Text]) {
  server = break_again(sign_in, "again", challenges)
  mended = visit("{sign_in}\nlook\n{for_every_gate("build")}\nscores")
  must_contain(mended, "has 719 failures to fix.")
  must_contain(mended, "You have 719 points.")
  paid_before = mended.lines()
    .filter_map(line => line.strip_prefix("You've been paid before for fixing "))
    .sum(rest => rest.cut(' ').0.to_int() else panic("no count in {rest}"))
  if paid_before != 719 { panic("{paid_before} failures had paid before") }
  stop_cleanly(server)
}

// One player removes a gate just as another builds in its place. If the build is made, its builder
// has heard of the removal first. Each try has new names, to stay within the pace.
// It needs 8 A B to be free, and leaves the gates as they were.
fn race_for_a_place() {
  server = start_server("1h")
  if visit("look").contains("8 A B") { panic("8 A B is taken") }
  for i in 0..40 {
    bo = connect("join bo{i}\nbuild 8 a b")
    _ = read_until(bo, "Built 8 A B.")
    ann = connect("join ann{i}")
    _ = read_until(ann, "keep this line")

    bo.add("remove 8 a b\nquit\n".bytes)
    ann.add("build 8 a b\nremove 8 a b\nquit\n".bytes)
    _ = read_until(bo, "Goodbye.")
    (before, after) = read_until(ann, "Goodbye.").cut_text("Built 8 A B.")
    if after is not none { must_contain(before, "* bo{i} removed 8 A B.") }
  }

  stop_cleanly(server)
}

// One commit fills the empty fountain. It pays what was forecast, and all of it survives a kill.
// It needs the mender's perfect fountain, and leaves 24 unworn gates of the planner's.
fn mend_by_plan(sign_in: Str, challenges: [Text]) {
  first_server = break_again(sign_in, "third", challenges)
  watchers = gather_watchers()
  spare_steps = spare_gates.map(gate => "plan build {gate}").join("\n")
  steps = "{for_every_gate("plan build")}\n{spare_steps}"
  mended = visit("join planner\n{steps}\nplan\nplan try 99 98 97 96 95 94\ncommit")
  must_contain(mended, "720 of the 720 arrangements (now 1), and fix 719 failures for 719 points.")
  must_contain(mended, "That was only a trial.\nCommitted 24 steps.")
  must_contain(mended, "You fixed 719 failures, and earn 719 points.")
  _ = read_until(watchers[0], "built 8 C D, built 8 E F, and fixed 719 failures for 719 points.")
  _ = exec.stop(first_server, :kill, 10s)

  server = start_server("1h")
  if visit("look").count("by planner") != 24 { panic("some of the planner's gates are missing") }
  must_contain(visit("scores"), "719  planner")
  must_contain(visit("failures"), "No failure is known.")
  stop_cleanly(server)
}

// A backward row wears five of the planner's gates. Their renewals survive a kill.
// It needs the planner's 24 unworn gates, and leaves them as good as new.
fn renew_the_full_fountain() {
  first_server = start_server("1h")
  must_have_unworn_gates()
  _ = release_together("wearer", List.filled(40, Text("challenge 99 98 97 96 95 94")))
  watchers = gather_watchers()
  spare_renewals = spare_gates.map(gate => "renew {gate}").join("\n")
  replies = visit("join keeper\n{spare_renewals}\n{for_every_gate("renew")}")
  if replies.count("(it had 10).") != 5 or replies.count("can only be renewed") != 19 {
    panic("expected 5 renewals and 19 refusals, but got {replies}")
  }

  _ = read_until(watchers[0], "* keeper renewed 2 D E.")
  _ = exec.stop(first_server, :kill, 10s)

  server = start_server("1h")
  must_have_unworn_gates()
  stop_cleanly(server)
}

// Every watcher hears of the rest once, after the same forty rows.
// Any game will do, but its rows wear the gates, so it comes last.
fn rest_before_a_crowd() {
  server = start_server("25ms")
  watchers = gather_watchers()
  waker = connect("watch")
  _ = read_until(waker, resting)
  waker.add("join waker\n".bytes)
  _ = read_until(waker, resting)
  _ = tasks.sleep(200ms)
  _ = visit("join closer")

  for watcher in watchers {
    heard = read_until(watcher, "* closer joined.").cut_text("* closer joined.").0
    lines = (heard.cut_text("* waker joined.\n").1 else panic("no waker in {heard}")).lines()
    rows = lines.count(line => line.starts_with("* A row rises") or line.ends_with(" returns:"))
    rest = lines.find(resting)
    if rows != 40 or rest != lines.size - 1 {
      panic("expected 40 rows and a rest, but got {lines}")
    }
  }

  stop_cleanly(server)
}

fn main() {
  challenges = all_challenges()
  find_every_failure(challenges)
  play_through_a_flood()
  sign_in = mend()
  mend_again(sign_in, challenges)
  race_for_a_place()
  mend_by_plan(sign_in, challenges)
  renew_the_full_fountain()
  rest_before_a_crowd()
}
