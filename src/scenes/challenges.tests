// Finding failures, and replaying them.
import tasks
import server/scenarios
import ./helpers { challenge, join, last_line, send, sign_in, with_server }

with scenarios

test "a row that comes out wrong is drawn, and earns points" {
  with_server(() => {
    _ = join("ann")
    expect send("ann", "challenge 10 60 20 30 40 5") == """
                A   B   C   D   E   F
      surface   5  20  30  10  60  40   OUT OF ORDER
            5   5  20  30 (10)(60) 40   D<>E
            4   5  20 (30)(60)(10)(40)  C<>D E<>F
            3   5  20  60  30  40  10
            2   5 (20)(60) 30  40  10   B<>C
            1 ( 5) 60  20  30  40 (10)  A<>F
      release  10  60  20  30  40   5
      You found failure 263451, and earn 2 points!
      """
  })
}

test "a row in order, or a known failure under any numbers, earns nothing" {
  with_server(() => {
    for name in ["ann", "bo"] { _ = join(name) }
    expect challenge("bo", "1 6 2 3 4 5") == "You found failure 162345, and earn 2 points!"
    expect challenge("ann", "6 5 4 3 2 1") == "The gates held. No points."
    expect challenge(each("ann", "bo"), each("1 6 2 3 4 5", "10 99 20 21 22 23", "0 9 0 0 0 0"))
      == "That's failure 162345, which bo has already found. No points."
    expect send("ann", "scores") == "     2  bo\n     0  ann\nYou have 0 points."
  })
}

test "when several challengers release the same failure at once, only one is paid" {
  with_server(() => {
    for name in ["a", "b", "c"] { _ = join(name) }
    verdicts =
      simulate(only: [], () => tasks.map(["a", "b", "c"], name => challenge(name, "1 6 2 3 4 5")))
    expect verdicts.count(verdict => verdict.starts_with("You found")) == 1
    expect send("a", "scores").lines().count(line => line.starts_with("     0")) == 2
  })
}

test "whatever fails, a find is paid once, and a payment that was confirmed is kept" {
  with_server(() => {
    ann_returns = join("ann")
    first = simulate(() => challenge("ann", "1 6 2 3 4 5"))

    sign_in("again", "ann", ann_returns)
    second = challenge("again", "1 6 2 3 4 5")
    if first.starts_with("You found") { expect second.ends_with("No points.") }
    expect last_line(send("again", "scores")) == "You have 2 points."
  })
}

test "a failure is listed and replayed as it happened, until it's fixed" {
  with_server(() => {
    _ = join("ann")
    expect send("ann", "failures") == "No failure is known. Can you find one?"
    picture = send("ann", "challenge 10 60 20 30 40 50").cut_last('\n').0
    expect send("ann", "failures") == """
      162345  10 60 20 30 40 50 -> 10 20 30 40 60 50  found by ann, worth 2
      1 failure to fix.
      """
    original = "Failure 162345, as ann released it:\n{picture}"
    expect send("ann", "replay 162345") == original

    _ = send("ann", "build 8 a b")
    (then, now) = send("ann", "replay 162345").cut_text("\nWith the gates as they are now:\n")
    expect then == original
    expect (now else "").contains("      8  10  20  30  40  60  50\n")

    _ = send("ann", "build 8 e f")
    expect send("ann", "replay 162345").starts_with("! There's no such failure")
  })
}
