// Who hears of what, and in which order.
import random
import server/scenarios { set_disk_fault, wait }
import ./helpers {
  challenge, connect, exchange, join, listen, post, send, sign_in, wear, with_beat, with_server,
}

with scenarios

const find_fix_and_find_again =
  "challenge 1 6 2 3 4 5\nbuild 1 b d\nremove 1 b d\nchallenge 1 6 2 3 4 5"

test "everyone else hears of finds and changes to the gates, in order" {
  with_server(() => {
    connect("visitor")
    for name in ["ann", "bo"] { _ = join(name) }
    for row in ["1 6 2 3 4 5", "1 6 2 3 4 5", "6 5 4 3 2 1"] { _ = challenge("bo", row) }
    for command in ["build 1 b d", "build 1 b d", "remove 1 b d"] { _ = send("ann", command) }

    by_ann: List<Text> = [
      "* ann built 1 B D, and fixed 1 failure for 2 points.",
      "* ann removed 1 B D.",
    ]
    expect listen("bo") == by_ann
    expect listen("ann") == []
    expect listen("visitor")
      == ["* ann joined.", "* bo joined.", "* bo found failure 162345 for 2 points."] + by_ann
  })
}

test "a visitor hears of a fix and a find that earn nothing" {
  with_server(() => {
    _ = join("ann")
    connect("visitor")
    _ = send("ann", find_fix_and_find_again)
    expect listen("visitor") == [
      "* ann found failure 162345 for 2 points.",
      "* ann built 1 B D, and fixed 1 failure for 0 points.",
      "* ann removed 1 B D.",
      "* ann found failure 162345 again.",
    ]
    expect exchange("visitor", "scores\n") == ["     2  ann"]
  })
}

test "a player gets no news of their own moves, even where they're watching" {
  with_server(() => {
    ann_returns = join("ann")
    sign_in("second", "ann", ann_returns)
    _ = send("second", "watch")
    expect send("ann", find_fix_and_find_again).contains("Failure 162345 is back")
    expect listen("second") == []
  })
}

test "only a watcher hears of a challenge with a known failure" {
  with_server(() => {
    for name in ["ann", "bo"] { _ = join(name) }
    _ = challenge("ann", "1 6 2 3 4 5")
    for name in ["visitor", "watcher"] { connect(name) }
    _ = send("watcher", "watch")
    _ = challenge("bo", "0 9 0 0 0 0")
    expect listen("watcher") == ["* bo releases 0 9 0 0 0 0 -> 0 0 0 0 9 0  OUT OF ORDER"]
    expect listen("visitor") == []
  })
}

test "a watcher who joins is still watching" {
  with_server(() => {
    _ = join("bo")
    connect("cy")
    for command in ["watch", "join cy"] { _ = send("cy", command) }
    _ = challenge("bo", "7 7 7 7 7 7")
    expect listen("cy") == ["* bo releases 7 7 7 7 7 7 -> 7 7 7 7 7 7  in order"]
    expect send("cy", "unwatch") == "You'll only hear of finds and of changes to the gates."
  })
}

test "a watcher sees every row, with each failure replayed when it's found and when it returns" {
  with_beat("1m", () => {
    _ = join("ann")
    connect("bo")
    _ = send("bo", "watch")
    _ = challenge("ann", "6 5 4 3 2 1")
    expect listen("bo") == ["* ann releases 6 5 4 3 2 1 -> 1 2 3 4 5 6  in order"]

    picture = send("ann", "challenge 1 6 2 3 4 5").cut_last('\n').0.lines().map(line => "* {line}")
    expect listen("bo").join("\n")
      == "* ann found failure 162345 for 2 points.\n{picture.join("\n")}"
    for _ in 0..2 {
      wait(1m)
      expect listen("bo").join("\n") == "* Failure 162345 returns:\n{picture.join("\n")}"
      wait(1m)
      expect listen("bo") is [line] and line.starts_with("* A row rises: ")
    }

    _ = send("bo", "unwatch")
    wait(2m)
    expect listen("bo") == [] and listen("ann") == []
  })
}

test "news doesn't spoil a line that's half typed" {
  with_server(() => {
    connect("bo")
    expect exchange("bo", "fail") == []
    _ = join("ann")
    expect listen("bo") == ["* ann joined."]
    expect exchange("bo", "ures\n") == ["No failure is known. Can you find one?"]
  })
}

test "news of a move comes before the reply to a later one, and after that to an earlier one" {
  with_server(() => {
    for name in ["ann", "bo", "cy"] { _ = join(name) }
    _ = send("bo", "build 8 a b")
    for name in ["ann", "cy"] { _ = listen(name) }

    // While the disk is busy with cy's row, the other two moves wait to be saved together.
    set_disk_fault(:slow(2s))
    if each(false, true) { expect exchange("cy", "challenge 1 2 3 4 5 6\n") == [] }
    _ = post("bo", "remove 8 a b")
    wait(10ms)
    _ = post("ann", "build 8 a b")
    wait(1m)

    unchanged = "The fountain sorts 468 of the 720 arrangements (it was 468)."
    expect listen("ann") == ["* bo removed 8 A B.", "Built 8 A B. {unchanged}"]
    expect listen("bo") == ["Removed 8 A B. {unchanged}", "* ann built 8 A B."]
  })
}

test "news of what a challenge caused follows its whole reply" {
  with_server(() => {
    wear("team", 49)
    _ = join("ann")
    lines = exchange("ann", "challenge 1 2 3 4 6 5\n")
    expect lines.last_items(2) == ["The gates held. No points.", "* Gate 4 E F wore out!"]
    expect lines.count(line => line.starts_with("*")) == 1
  })
}

// ## Drawn races

type Racer = ann | bo | cy
type Pause = Int where 0 <= it <= 1500  // In milliseconds.

// These contend for two places, and 4 E F is about to wear out.
table Move | commands: Str {
  build    | "build 8 a b"
  remove   | "remove 8 a b"
  renew    | "renew 4 e f"
  commit   | "plan build 7 a b\nplan remove 7 a b\ncommit"
  wear     | "challenge 1 2 3 4 6 5"
  find     | "challenge 1 6 2 3 4 5"
}

type Race = List<(Racer, Move, Pause)> where it.size <= 16

// The events that these lines tell of, from the start to the finish. The racer's own moves look
// alike, whether they're told by a reply or by the news.
fn story(lines: [Text], racer: Racer) -> List<Text> {
  start_line = lines.find("* start joined.") else panic("no start in {lines}")
  finish_line = lines.find("* finish joined.") else panic("no finish in {lines}")
  lines[start_line..finish_line].filter_map(line => {
    is_reply = line.cut(' ').0 is "Built" | "Removed" | "Renewed" | "Committed" | "surface"
    if is_reply or line.starts_with("* {racer.name} ") { return some("my move") }
    is_picture = ["*  ", "* surface", "* release"].any(prefix => line.starts_with(prefix))
    if line.starts_with("*") and not is_picture { some("{line}") } else { none }
  })
}

fn run_race(race: [(Racer, Move, Pause)]) {
  with_beat("3s", () => {
    wear("team", 47)
    for racer in Racer.all { _ = send(racer.name, "join {racer.name}\nwatch") }
    _ = send("bystander", "watch")
    _ = join("start")

    set_disk_fault(:slow(500ms), optional: true)
    var heard = List.filled(Racer.all.size, List<Text>())
    for (racer, move, pause) in race {
      heard[Int(racer)] += post(racer.name, move.commands)
      wait(Duration.from_ms(pause))
    }

    set_disk_fault(:ok)
    wait(1s)
    _ = join("finish")

    all_news = listen("bystander")
    for racer in Racer.all {
      expect story(heard[Int(racer)] + listen(racer.name), racer) == story(all_news, racer)
    }
  })
}

test "each racer reads of every event once, in the order that a bystander does" (race: Race) {
  run_race(race)
}

test "that order holds through long and crowded races" {
  var rng = random.new(each(0..8))
  run_race(List.filled_by(30, _ => {
    racer = Racer.all[rng.below(Racer.all.size)]
    (racer, Move.all[rng.below(Move.all.size)], Pause(rng.below(400)))
  }))
}
