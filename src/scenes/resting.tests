// When the fountain rests, what wakes it, and who is told.
import tasks
import server/scenarios { checkpoint, close, kill, set_disk_fault, start, wait }
import ./helpers {
  challenge, connect, exchange, join, last_line, listen, needs_a_name, post, send, wait_until,
  with_beat,
}

with scenarios

const resting = "* The fountain is resting. Send any command to wake it."

// Lets beats of ten seconds pass, and returns what has arrived since the connection last read.
fn listen_for(connection: Str, beats: Int) -> List<Text> {
  wait(10s * beats, jumps: 2 * beats)
  listen(connection)
}

fn is_own_row(line: Str) -> Bool {
  line.starts_with("* A row rises") or line.ends_with(" returns:")
}

fn rests_after(row_count: Int, lines: [Text]) -> Bool {
  lines.count(is_own_row) == row_count and lines.find(resting) == lines.size - 1
}

// The swaps that the gates have left between them.
fn total_swaps_left(picture: Str) -> Int {
  picture.lines().filter(line => line.contains(" left")).sum(line => {
    line.cut_text(" swap").0.words().last()?.to_int() else panic("no count in {line}")
  })
}

test "the fountain runs while someone is connected, and rests when everyone has gone" {
  with_beat("10s", () => {
    connect("ann")
    wait(55s)
    worn = total_swaps_left(send("ann", "look"))
    expect worn < 500
    if each(true, false) { close("ann") } else { _ = send("ann", "quit") }

    wait(5m)
    connect("bo")
    expect total_swaps_left(send("bo", "look")) == worn
  })
}

test "the fountain rests after forty rows, until a command wakes it" {
  with_beat("10s", () => {
    _ = send("watcher", "watch")
    expect rests_after(40, listen_for("watcher", 41))
    expect listen_for("watcher", 200) == []

    expect exchange("watcher", " \r\n") == []
    connect("silent")
    expect listen_for("watcher", 5) == []

    expect send("watcher", "look").count(" left") == 10
    expect rests_after(40, listen_for("watcher", 50))
  })
}

test "a visitor's refused command starts the count again, and only a watcher hears of the rest" {
  with_beat("10s", () => {
    connect("visitor")
    _ = send("watcher", "watch")
    first = listen_for("watcher", 39)
    expect first.count(is_own_row) == 39
    expect send("visitor", "build 8 a b") == needs_a_name
    expect rests_after(79, first + listen_for("watcher", 50))
    expect not listen("visitor").has(resting)
  })
}

test "a known failure waits through a rest, and then returns in its turn" {
  with_beat("10s", () => {
    _ = join("bo")
    _ = challenge("bo", "1 6 2 3 4 5")
    _ = send("bo", "watch")
    lines = listen_for("bo", 50)
    expect rests_after(40, lines)
    expect lines.count(line => line == "* Failure 162345 returns:") == 20

    expect last_line(send("bo", "scores")) == "You have 2 points."
    expect listen_for("bo", 1).filter(is_own_row) == ["* Failure 162345 returns:"]
  })
}

test "a fountain that has had no command since it started rests too" {
  with_beat("10s", () => {
    connect("silent")
    expect not listen_for("silent", 170).has(resting)
    picture = send("silent", "look")
    expect picture.count(" left") == 10 and total_swaps_left(picture) < 500
  })
}

test "a command that comes while the fortieth row is being saved puts off the rest" {
  with_beat("10s", () => {
    since = checkpoint()
    _ = send("watcher", "watch")
    wait_until(395s, since)
    expect listen("watcher").count(is_own_row) == 39

    set_disk_fault(:slow(2s))
    wait_until(401s, since)
    expect exchange("watcher", "scores\n") == ["Nobody has joined yet."]
    set_disk_fault(:ok)
    expect rests_after(40, listen_for("watcher", 50))
  })
}

test "a command that races the fortieth row is followed by forty more before any rest" {
  with_beat("1s", () => {
    since = checkpoint()
    _ = send("watcher", "watch")
    connect("newcomer")
    wait_until(39.5s, since)
    _ = listen("watcher")
    wait_until(40s + 1ms * each(-1..=1), since)
    connections = ["watcher", "newcomer"]
    early = simulate(only: [], () => tasks.map(connections, name => post(name, "watch")))

    wait(50s)
    for i, name in connections {
      lines = early[i] + listen(name)
      reply = lines.find_where(line => line.starts_with("You'll see")) else panic("no reply")
      expect rests_after(40, lines[reply..])
    }
  })
}

test "a move that wakes the fountain is answered after the rest is announced" {
  with_beat("10s", () => {
    for name in ["ann", "bo"] { _ = send(name, "join {name}\nwatch") }
    wait(405s)
    _ = post("bo", "build 7 a b")
    lines = exchange("ann", "build 8 a b\n")
    expect lines.last_items(3) is [rest, news, reply]
      and rest == resting
      and news == "* bo built 7 A B."
      and reply.starts_with("Built 8 A B.")
    expect rests_after(40, listen_for("ann", 50))
  })
}

test "a row whose save is in doubt counts toward the forty, and those that are refused don't" {
  with_beat("10s", () => {
    _ = send("watcher", "watch")
    expect listen_for("watcher", 9).count(is_own_row) == 9
    set_disk_fault(:error)  // The next sync fails, and then the store refuses every change.
    expect listen_for("watcher", 50) == []
    set_disk_fault(:ok)
    expect rests_after(30, listen_for("watcher", 50))
  })
}

// ## Drawn calls, restarts and full disks

// What a newcomer sends, if anything.
table Caller | text: Str {
  silent     | ""
  blank      | "\t \r\n\n"
  unfinished | "look"
  browser    | "GET / HTTP/1.1\r\n\r\n"
  looker     | "look\n"
  joiner     | "join ann\n"
  refused    | "commit\n"
  mistaken   | "build 9 a b\n"
  stranger   | "EHLO there\n"
  thief      | "join ann oops\n"
  quitter    | "quit\n"
}

type Spell = call(Caller) | overlong_line | full_disk | restart
type Beats = Int where 1 <= it <= 45
type Spells = List<(Spell, Beats)> where it.size <= 6

// Returns whether the line got a reply.
fn call(text: Str) -> Bool {
  lines = exchange("caller", text)
  close("caller")
  lines.size > 2  // Two are the welcome.
}

test "a watcher sees forty rows after each reply to anyone, and then one rest" (spells: Spells) {
  with_beat("10s", () => {
    var since = checkpoint(), elapsed = 1s, rows_left = 40
    _ = send("watcher", "watch")
    for (spell, beats) in spells {
      match spell {
        :call(caller) => if call(caller.text) { rows_left = 40 }
        :overlong_line => if call("{"x".repeat(300)}\n") { rows_left = 40 }
        :full_disk => set_disk_fault(:full, optional: true)
        :restart => {
          kill()
          close("watcher")
          start([])
          (since, elapsed, rows_left) = (checkpoint(), 1s, 40)
          _ = send("watcher", "watch")
        }
      }

      elapsed += 10s * beats
      wait_until(elapsed, since)
      lines = listen("watcher")
      set_disk_fault(:ok)

      row_count = if spell is :full_disk { 0 } else { min(beats, rows_left) }
      rows_left -= row_count
      if row_count > 0 and rows_left == 0 {
        expect rests_after(row_count, lines)
      } else {
        expect lines.count(is_own_row) == row_count and not lines.has(resting)
      }
    }
  })
}
