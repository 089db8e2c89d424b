// What a fix pays, and that no arrangement pays twice.
import tasks
import server/scenarios { power_loss }
import ./helpers {
  Ending, challenge, come_back, end_server, join, last_line, listen, reward, send, sign_in,
  with_server,
}

with scenarios

test "a gate that fixes other players' failures earns their worth, and the rest stay known" {
  with_server(() => {
    for name in ["ann", "bo"] { _ = join(name) }
    for row in ["1 6 2 3 4 5", "1 6 2 3 5 4", "1 2 4 5 6 3"] { _ = challenge("bo", row) }
    _ = challenge("ann", "1 6 2 4 3 5")

    expect last_line(send("ann", "build 1 b d")) == "You fixed 3 failures, and earn 4 points."
    expect challenge("ann", "1 6 2 3 4 5") == "The gates held. No points."
    expect challenge("ann", "1 2 4 5 6 3").starts_with("That's failure 124563")
    expect send("bo", "scores") == "     6  ann\n     6  bo\nYou have 6 points."
  })
}

test "a failure of a better fountain pays more, to its finder and to its fixer" {
  with_server(() => {
    for name in ["ann", "bo"] { _ = join(name) }
    for gate in ["1 b d", "6 c d"] { _ = send("ann", "build {gate}") }
    expect challenge("bo", "1 3 4 5 6 2") == "You found failure 134562, and earn 5 points!"
    expect send("ann", "build 7 b c") == """
      Built 7 B C. The fountain sorts 720 of the 720 arrangements (it was 672).
      You fixed 1 failure, and earn 5 points.
      """
  })
}

test "a fixed failure that comes back pays a new finder, but not its old one" {
  with_server(() => {
    for name in ["ann", "bo"] { _ = join(name) }
    _ = challenge("ann", "1 6 2 3 4 5")
    expect last_line(send("ann", "build 1 b d")) == "You fixed 1 failure, and earn 0 points."
    expect send("bo", "remove 1 b d").starts_with("! Only its builder")
    expect send("ann", "remove 1 b d")
      == "Removed 1 B D. The fountain sorts 468 of the 720 arrangements (it was 576)."
    expect challenge("ann", "1 6 2 3 4 5")
      == "Failure 162345 is back, but you've been paid for it before. No points."

    for command in ["build 1 b d", "remove 1 b d"] { _ = send("ann", command) }
    expect challenge("bo", "1 6 2 3 4 5") == "You found failure 162345, and earn 2 points!"
  })
}

test "an arrangement pays each builder once for fixing it, however the server ends" {
  with_server(() => {
    names: List<Text> = ["ann", "bo", "cy"]
    returns = names.map(name => (name, join(name)))
    expect challenge("bo", "1 6 2 3 4 5") == "You found failure 162345, and earn 2 points!"
    expect reward("ann", "build 1 b d") == "You fixed 1 failure, and earn 2 points."
    _ = send("ann", "remove 1 b d")
    expect challenge("bo", "1 6 2 3 4 5").ends_with("No points.")
    expect send("ann", "build 1 b d") == """
      Built 1 B D. The fountain sorts 576 of the 720 arrangements (it was 468).
      You fixed 1 failure, and earn 0 points.
      You've been paid before for fixing 1 of them.
      """
    for other in ["bo", "cy"] {
      expect listen(other).last() == "* ann built 1 B D, and fixed 1 failure for 0 points."
    }

    expect send("ann", "failures") == "No failure is known. Can you find one?"

    // Neither a restart, another finder nor other numbers make it pay again.
    _ = send("ann", "remove 1 b d")
    end_server(each(Ending.all))
    come_back(returns)
    for row in ["10 60 20 30 40 50", "1 6 2 3 5 4"] {
      expect challenge("cy", row).ends_with("and earn 2 points!")
    }

    expect reward("ann", "build 3 c f")
      == "You fixed 2 failures, and earn 2 points.\nYou've been paid before for fixing 1 of them."

    // Bo has been paid for finding it, but never for fixing it.
    _ = send("ann", "remove 3 c f")
    expect challenge("cy", "1 6 2 3 4 5").ends_with("No points.")
    expect reward("bo", "build 1 b d") == "You fixed 1 failure, and earn 2 points."

    // Fixing her own failure doesn't use up cy's one payment.
    _ = send("bo", "remove 1 b d")
    _ = challenge("cy", "1 6 2 3 4 5")
    expect reward("cy", "build 1 b d") == "You fixed 1 failure, and earn 0 points."
    _ = send("cy", "remove 1 b d")
    _ = challenge("bo", "1 6 2 3 4 5")
    expect reward("cy", "build 1 b d") == "You fixed 1 failure, and earn 2 points."
    expect send("cy", "scores") == "     6  cy\n     4  ann\n     4  bo\nYou have 6 points."
  })
}

test "a removal that fixes an arrangement also pays for it only once" {
  with_server(() => {
    for name in ["ann", "bo"] { _ = join(name) }
    for command in ["build 3 b f", "build 1 b d"] { _ = send("ann", command) }
    expect challenge("bo", "1 4 5 2 6 3") == "You found failure 145263, and earn 2 points!"
    expect reward("ann", "remove 1 b d") == "You fixed 1 failure, and earn 2 points."

    _ = send("ann", "build 1 b d")
    _ = challenge("bo", "1 4 5 2 6 3")
    expect reward("ann", "remove 1 b d")
      == "You fixed 1 failure, and earn 0 points.\nYou've been paid before for fixing 1 of them."
    expect listen("bo") == ["* ann removed 1 B D, and fixed 1 failure for 0 points."]
  })
}

test "whatever fails, an arrangement pays its builder exactly once" {
  with_server(() => {
    names: List<Text> = ["ann", "bo"]
    returns = names.map(name => (name, join(name)))
    _ = challenge("bo", "1 6 2 3 4 5")
    simulate(() => {
      for command in ["build 1 b d", "remove 1 b d"] { _ = send("ann", command) }
    })

    power_loss()
    come_back(returns)
    _ = send("ann", "remove 1 b d")
    _ = challenge("bo", "1 6 2 3 4 5")
    expect reward("ann", "build 1 b d").starts_with("You fixed 1 failure")
    expect last_line(send("ann", "scores")) == "You have 2 points."
  })
}

test "a builder who races on two connections is paid once for an arrangement" {
  with_server(() => {
    ann_returns = join("ann")
    sign_in("again", "ann", ann_returns)
    for name in ["bo", "cy"] { _ = join(name) }
    _ = challenge("bo", "1 6 2 3 4 5")
    simulate(only: [], () => {
      _ = tasks.map([("ann", "1 b d"), ("again", "3 c f")], ((connection, gate)) => {
        for _ in 0..2 {
          for verb in ["build", "remove"] { _ = send(connection, "{verb} {gate}") }
          _ = challenge(if connection == "ann" { "bo" } else { "cy" }, "1 6 2 3 4 5")
        }
      })
    })

    expect last_line(send("ann", "scores")) == "You have 2 points."
  })
}

test "a failure that's found again amid a fix and its undoing pays its builder once" {
  with_server(() => {
    for name in ["ann", "bo"] { _ = join(name) }
    _ = challenge("bo", "1 6 2 3 4 5")
    _ = simulate(
      only: [],
      () => tasks.all(
        () => send("ann", "build 1 b d\nremove 1 b d\nbuild 1 b d"),
        () => send("bo", "challenge 1 6 2 3 4 5\nchallenge 1 6 2 3 4 5"),
      ),
    )

    expect last_line(send("ann", "scores")) == "You have 2 points."
  })
}

test "whatever fails, a fix and its pay are saved together, and kept if they were confirmed" {
  with_server(() => {
    ann_returns = join("ann")
    _ = join("bo")
    _ = challenge("bo", "1 6 2 3 4 5")
    first = simulate(() => send("ann", "build 1 b d"))

    sign_in("again", "ann", ann_returns)
    second = send("again", "build 1 b d")
    if first.starts_with("Built") { expect second.starts_with("! One of those tubes") }
    expect send("again", "scores") == "     2  ann\n     2  bo\nYou have 2 points."
    expect send("again", "failures") == "No failure is known. Can you find one?"
  })
}

test "a power failure doesn't let an arrangement pay its finder again" {
  with_server(() => {
    ann_returns = join("ann")
    _ = challenge("ann", "1 6 2 3 4 5")
    for command in ["build 1 b d", "remove 1 b d"] { _ = send("ann", command) }
    power_loss()
    come_back([("ann", ann_returns)])
    expect challenge("ann", "10 60 20 30 40 50")
      == "Failure 162345 is back, but you've been paid for it before. No points."
  })
}

test "a challenge that races a fix is judged wholly before it or wholly after it" {
  with_server(() => {
    for name in ["ann", "bo"] { _ = join(name) }
    (built, judged) = simulate(only: [], () => {
      tasks.all(() => send("ann", "build 1 b d"), () => send("bo", "challenge 1 6 2 3 4 5"))
    })

    came_first = judged.contains("OUT OF ORDER")
    expect judged.contains("You found") == came_first
    expect judged.contains("B<>D") == not came_first
    expect built.contains("You fixed 1 failure, and earn 2 points.") == came_first
  })
}
