// Renewing a worn gate, and whose it is afterward.
import tasks
import server/scenarios { close, power_loss, wait }
import ./helpers {
  Ending, challenge, come_back, connect, end_server, exchange, join, last_line, listen,
  needs_a_name, no_such_gate, not_yours, plan_usage, send, too_fast, wear, with_beat, with_server,
}

with scenarios

const not_worn = "! A gate can only be renewed once it has 10 swaps left or fewer."
const usual_renewal = "Renewed 4 E F. It has 50 swaps left (it had 10)."
const still_anns = "It's still ann's, since it wasn't idle."

test "a starting gate is renewed once it has ten swaps left, and is then its renewer's" {
  with_server(() => {
    names: List<Text> = ["ann", "bo"]
    returns = names.map(name => (name, join(name)))
    expect challenge("bo", "1 6 2 3 4 5") == "You found failure 162345, and earn 2 points!"
    wear("first", 39)
    _ = listen("bo")
    expect send("ann", "renew 4 e f") == not_worn
    expect listen("bo") == [] and send("bo", "look").contains("4 E F  11 swaps left\n")

    wear("second", 1)
    for name in names { _ = listen(name) }
    expect exchange("ann", "RENEW 4 f e\n") == [usual_renewal]
    expect listen("bo") == ["* ann renewed 4 E F."]
    picture = send("ann", "look")
    expect picture.contains("4 E F  50 swaps left  by ann\n")
    expect picture.contains("5 D E  49 swaps left\n")
    expect last_line(picture)
      == "The fountain sorts 468 of the 720 arrangements, and has 1 failure to fix."
    expect last_line(send("ann", "scores")) == "You have 0 points."
    expect last_line(send("bo", "scores")) == "You have 2 points."
    expect send("ann", "renew 4 e f") == not_worn

    end_server(each(Ending.all))
    come_back(returns)
    expect send("ann", "look") == picture
    wear("third", 49)
    expect send("ann", "renew 4 e f") == "Renewed 4 E F. It has 50 swaps left (it had 1)."
    expect send("ann", "remove 4 e f")
      == "Removed 4 E F. The fountain sorts 216 of the 720 arrangements (it was 468)."
  })
}

test "a renewal needs a name and a gate that's still there, and can't be planned" {
  with_server(() => {
    _ = join("ann")
    wear("team", 50)
    expect send("ann", "renew 4 e f") == no_such_gate
    expect send("ann", "plan renew 4 E F") == plan_usage

    connect("visitor")
    expect send("visitor", "renew 1 a f") == needs_a_name
    for connection in ["ann", "visitor"] {
      expect send(connection, "renew 9 a b")
        == "! Give a height from 1 to 8 and two different tubes from A to F, as in: 3 A D"
    }
  })
}

test "a refused renewal counts as a build" {
  with_server(() => {
    _ = join("ann")
    (gate, refusal) = each(("8 a b", no_such_gate), ("1 a f", not_worn))
    replies = exchange("ann", "{"renew {gate}\n".repeat(24)}build 8 a b\nrenew {gate}\n")
    expect replies.size == 26 and replies[..24].all(reply => reply == refusal)
    expect replies[24] == too_fast and replies[25] == too_fast
  })
}

test "a renewal that's made counts as one build" {
  with_server(() => {
    _ = join("ann")
    wear("team", 40)
    replies = send("ann", "renew 4 e f\n{"build 8 a b\nremove 8 a b\n".repeat(12)}").lines()
    expect replies.size == 25 and replies[0].starts_with("Renewed")
    expect replies.find(too_fast) == 24
  })
}

test "an idle gate that's renewed is its renewer's, and is idle again after twenty random rows" {
  with_beat("5m", () => {
    _ = join("ann")
    _ = send("ann", "watch\nbuild 8 e f")
    wear("team", 40, "1 6 2 3 4 5")
    _ = send("ann", "build 7 e f")  // Now 8 E F never swaps.
    wait(100m)
    expect send("ann", "look").contains("8 E F  10 swaps left  by ann  << IDLE\n")

    _ = join("bo")
    renewer = each("ann", "bo")
    expect send(renewer, "renew 8 e f") == "Renewed 8 E F. It has 50 swaps left (it had 10)."
    for _ in 0..20 {
      expect send("ann", "look").contains("8 E F  50 swaps left  by {renewer}\n")
      wait(5m)
      expect listen("ann").count(line => line.starts_with("* A row rises")) == 1
    }

    expect send("ann", "look").contains("8 E F  50 swaps left  by {renewer}  << IDLE\n")
  })
}

test "renewing another player's working gate is no way to take it out" {
  with_server(() => {
    for name in ["ann", "bo"] { _ = join(name) }
    _ = send("ann", "build 8 e f")
    wear("team", 40, "1 6 2 3 4 5")
    expect send("bo", "renew 8 e f")
      == "Renewed 8 E F. It has 50 swaps left (it had 10).\n{still_anns}"
    expect listen("ann").last() == "* bo renewed 8 E F."
    expect send("bo", "look").contains("8 E F  50 swaps left  by ann\n")

    expect send("bo", each("remove 8 e f", "plan remove 8 e f")) == not_yours
    expect send("ann", "remove 8 e f").starts_with("Removed 8 E F.")
  })
}

test "a renewal says so when the gate stays another player's" {
  with_server(() => {
    for name in ["ann", "bo"] { _ = join(name) }
    wear("first", 40)
    expect send("ann", "renew 4 e f") == usual_renewal

    wear("second", 40)
    expect send("bo", "renew 4 e f") == "{usual_renewal}\n{still_anns}"
    expect listen("ann").last() == "* bo renewed 4 E F."

    wear("third", 40)
    expect send("ann", "renew 4 e f") == usual_renewal
  })
}

test "whoever held a gate, its renewer is told that it isn't theirs just when they can't remove it" {
  with_beat("1m", () => {
    for name in ["ann", "bo"] { _ = join(name) }
    holder = each("", "ann", "bo")
    if holder != "" {
      wear("first", 40)
      _ = send(holder, "renew 4 e f")
    }

    wear("second", 40)
    _ = send("ann", "build 3 e f")  // Now 4 E F never swaps, and it's idle after twenty rows.
    wait(1m * each(0, 19, 20))

    reply = send("bo", "renew 4 e f")
    is_bos = send("bo", "remove 4 e f").starts_with("Removed")
    expect reply == if is_bos { usual_renewal } else { "{usual_renewal}\n{still_anns}" }
  })
}

test "when two players renew a gate at once, only one does, and it's theirs" {
  with_server(() => {
    for name in ["ann", "bo"] { _ = join(name) }
    wear("team", 40)
    close("team")
    replies = simulate(only: [], () => tasks.map(["ann", "bo"], name => send(name, "renew 4 e f")))
    expect replies.sorted() == [not_worn, usual_renewal]

    winner = if replies[0] == not_worn { "bo" } else { "ann" }
    expect send("ann", "look").contains("4 E F  50 swaps left  by {winner}\n")
  })
}

test "a renewal that races a gate's last swap comes wholly before it, or finds no gate" {
  with_server(() => {
    for name in ["ann", "bo"] { _ = join(name) }
    wear("team", 49)
    close("team")
    (renewed, judged) = simulate(only: [], () => {
      tasks.all(() => send("ann", "renew 4 e f"), () => challenge("bo", "1 2 3 4 6 5"))
    })

    expect judged == "The gates held. No points."
    picture = send("ann", "look")
    if renewed == no_such_gate {
      expect not picture.contains("4 E F")
    } else {
      expect renewed == "Renewed 4 E F. It has 50 swaps left (it had 1)."
      expect picture.contains("4 E F  49 swaps left  by ann\n")
    }
  })
}

test "whatever fails, a renewal is saved whole or not at all, and kept if it was confirmed" {
  with_server(() => {
    ann_returns = join("ann")
    wear("team", 40)
    close("team")
    before = send("ann", "look")
    reply = simulate(() => send("ann", "renew 4 e f"))

    power_loss()
    come_back([("ann", ann_returns)])
    after = send("ann", "look")
    if reply.starts_with("Renewed") or after != before {
      expect after == before.replace("4 E F  10 swaps left", "4 E F  50 swaps left  by ann")
      expect not reply.contains("nothing has changed")
    }
  })
}
