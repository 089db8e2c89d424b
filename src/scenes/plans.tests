// Making a plan, and committing it.
import tasks
import server/scenarios { checkpoint, close, power_loss, set_disk_fault, wait }
import ./helpers {
  Ending, challenge, come_back, connect, end_server, exchange, join, listen, needs_a_name,
  no_such_gate, not_yours, plan_usage, post, reward, send, sign_in, too_fast, wait_until,
  with_server,
}

with scenarios

const two_steps = "plan build 8 a b\nplan remove 8 a b\n"

const first_step_blocked =
  "! Step 1 is blocked. One of those tubes already has a gate at that height."

const empty_plan = "! Your plan is empty. Try: plan build 3 A D"

// Ann and bo join, and bo finds two failures. 1 B D fixes the first, and 3 C F the second.
// Returns the line that signs ann in again.
fn find_two_failures() -> Text {
  ann_returns = join("ann")
  _ = join("bo")
  for row in ["1 6 2 3 4 5", "1 2 4 5 6 3"] {
    expect challenge("bo", row).ends_with("and earn 2 points!")
  }

  ann_returns
}

fn plan(connection: Str, steps: [Str]) {
  for step in steps { expect send(connection, "plan {step}").starts_with("Step ") }
}

fn planned_steps(connection: Str) -> List<Text> {
  exchange(connection, "plan\n").filter(line => line.starts_with("Step "))
}

// ## Planning

test "a plan is forecast, tried and drawn for its builder, and nothing changes for anyone" {
  with_server(() => {
    _ = find_two_failures()
    seen = exchange("bo", "watch\nlook\nfailures\nscores\n")
    expect send("ann", "plan build 1 d b") == """
      Step 1: build 1 B D.
      The plan would sort 576 of the 720 arrangements (now 468), and fix 1 failure for 2 points.
      """
    expect send("ann", "plan try 1 2 4 5 6 3") == """
                A   B   C   D   E   F
      surface   1   2   4   3   5   6   OUT OF ORDER
            5   1   2   4 ( 3)( 5)  6   D<>E
            4   1   2   4   5 ( 3)( 6)  E<>F
            3   1   2   4   5   6   3
            2   1   2   4   5   6   3
            1   1   2   4   5   6   3
      release   1   2   4   5   6   3
      That was only a trial.
      """
    expect send("ann", "plan build 3 c f") == """
      Step 2: build 3 C F.
      The plan would sort 720 of the 720 arrangements (now 468), and fix 2 failures for 4 points.
      """
    expect send("ann", "plan") == """
      Step 1: build 1 B D.
      Step 2: build 3 C F.
                A   B   C   D   E   F
      surface ~~~~~~~~~~~~~~~~~~~~~~~~
            8   |   |   |   |   |   |
            7   |   |   |   |   |   |
            6   |   |   |   |   |   |
            5   |   o===o   |   |   |   5 B C  50 swaps left
                |   |   |   o===o   |   5 D E  48 swaps left
            4   o===o   |   |   |   |   4 A B  50 swaps left
                |   |   o===o   |   |   4 C D  49 swaps left
                |   |   |   |   o===o   4 E F  49 swaps left
            3   o===========o   |   |   3 A D  50 swaps left
                |   |   o===========o   3 C F  50 swaps left  by ann
            2   |   o===o   |   |   |   2 B C  49 swaps left
                |   |   |   o===o   |   2 D E  50 swaps left
            1   o===================o   1 A F  50 swaps left
                |   o=======o   |   |   1 B D  50 swaps left  by ann
                |   |   o=======o   |   1 C E  50 swaps left
      The plan would sort 720 of the 720 arrangements (now 468), and fix 2 failures for 4 points.
      """
    expect exchange("bo", "watch\nlook\nfailures\nscores\n") == seen
  })
}

test "planning needs a name, and a step is refused as the real move would be" {
  with_server(() => {
    connect("visitor")
    for command in [
      "plan build 8 a b",
      "plan",
      "plan try 6 5 4 3 2 1",
      "plan drop 1",
      "plan clear",
      "commit",
    ] {
      expect send("visitor", command) == needs_a_name
    }

    _ = join("ann")
    expect send("ann", "plan remove 1 a f") == not_yours
    expect send("ann", "plan remove 8 a b") == no_such_gate
    expect send("ann", "plan build 8 a b") == """
      Step 1: build 8 A B.
      The plan would sort 468 of the 720 arrangements (now 468), and fix 0 failures for 0 points.
      """
    expect send("ann", "plan build 8 b c")
      == "! One of those tubes already has a gate at that height."
    expect send("ann", "plan drop 2") == "! There's no such step. Try: plan"
    expect send("ann", each("plan clear all", "commit 1")) == plan_usage
    expect planned_steps("ann") == ["Step 1: build 8 A B."]
  })
}

test "a drop renumbers the later steps and may block one, and a plan can be cleared" {
  with_server(() => {
    _ = join("ann")
    plan("ann", ["build 8 a b", "build 7 a b", "remove 8 a b"])
    expect send("ann", "plan drop 1") == "Dropped step 1."
    blocked = "! Step 2 is blocked. There's no such gate. Try: look"
    expect send("ann", "plan build 6 a b") == blocked
    expect send("ann", "plan try 6 5 4 3 2 1") == blocked
    expect send("ann", "plan") == "Step 1: build 7 A B.\nStep 2: remove 8 A B.\n{blocked}"

    _ = send("ann", "build 8 a b")
    expect send("ann", "plan build 6 a b").starts_with("Step 3: build 6 A B.")
    for _ in 0..2 { expect send("ann", "plan clear") == "Your plan is empty." }
    expect send("ann", "plan") == empty_plan
  })
}

test "a plan is one connection's, and lasts until that joins again or closes" {
  with_server(() => {
    ann_returns = join("ann")
    plan("ann", ["build 8 a b"])
    sign_in("second", "ann", ann_returns)
    expect send("second", "plan") == empty_plan
    expect send("ann", "join ann").starts_with("! That name is taken.")
    expect planned_steps("ann") == ["Step 1: build 8 A B."]

    if each(false, true) {
      close("ann")
      connect("ann")
    }

    expect send("ann", each(ann_returns, "join bo")).starts_with("Welcome")
    expect send("ann", "plan") == empty_plan
  })
}

test "a trial meets the planned gates, and doesn't find a failure" {
  with_server(() => {
    _ = join("ann")
    plan("ann", ["build 1 b d"])
    expect send("ann", "plan try 1 6 2 3 4 5").contains("in order")
    expect send("ann", "plan try 1 2 4 5 6 3").contains("OUT OF ORDER")
    expect challenge("ann", "1 2 4 5 6 3") == "You found failure 124563, and earn 2 points!"
  })
}

test "a trial counts as a challenge, unless there's no plan to try" {
  with_server(() => {
    _ = join("ann")
    trials = "plan try 6 5 4 3 2 1\n".repeat(5)
    expect exchange("ann", trials).count(line => line == empty_plan) == 5

    plan("ann", ["build 8 a b"])
    is_blocked = each(false, true)
    if is_blocked { _ = send("ann", "build 8 a b") }
    ending = if is_blocked { "! Step 1 is blocked." } else { "That was only a trial." }
    expect exchange("ann", trials).count(line => line.starts_with(ending)) == 5
    expect challenge("ann", "6 5 4 3 2 1") == too_fast
    expect send("ann", "plan try 6 5 4 3 2 1") == too_fast
  })
}

// ## Committing

test "a commit fixes failures, replaces a gate, and doesn't pay twice for an arrangement" {
  with_server(() => {
    ann_returns = find_two_failures()
    plan("ann", ["build 1 d b", "build 3 c f"])
    expect exchange("ann", "commit\n") == [
      "Committed 2 steps. The fountain sorts 720 of the 720 arrangements (it was 468).",
      "You fixed 2 failures, and earn 4 points.",
    ]
    expect listen("bo") == ["* ann built 1 B D, built 3 C F, and fixed 2 failures for 4 points."]
    expect send("ann", "commit") == empty_plan

    // Removing and building a gate replaces it with a new one, and no other.
    _ = challenge("bo", "1 6 2 3 4 5")
    expect send("bo", "look").contains("1 B D  49 swaps left  by ann")
    expect exchange("ann", "plan remove 1 b d\nplan build 1 b d\ncommit\n") == [
      "Step 1: remove 1 B D.",
      "The plan would sort 648 of the 720 arrangements (now 720), and fix 0 failures for 0 points.",
      "Step 2: build 1 B D.",
      "The plan would sort 720 of the 720 arrangements (now 720), and fix 0 failures for 0 points.",
      "Committed 2 steps. The fountain sorts 720 of the 720 arrangements (it was 720).",
    ]
    expect listen("bo") == ["* ann removed 1 B D, built 1 B D."]
    picture = send("bo", "look")
    expect picture.contains("1 B D  50 swaps left  by ann") and picture.contains("2 B C  48 swaps")

    // The first commit's payment is still on record after a restart.
    for gate in ["1 b d", "3 c f"] { _ = send("ann", "remove {gate}") }
    _ = challenge("bo", "1 6 2 3 4 5")
    end_server(each(Ending.all))
    come_back([("ann", ann_returns)])
    expect send("ann", "plan build 1 b d").ends_with("and fix 1 failure for 0 points.")
    expect send("ann", "commit") == """
      Committed 1 step. The fountain sorts 576 of the 720 arrangements (it was 468).
      You fixed 1 failure, and earn 0 points.
      You've been paid before for fixing 1 of them.
      """
  })
}

test "a failure that's only sorted partway through a commit stays known, and can still pay" {
  with_server(() => {
    for name in ["ann", "bo"] { _ = join(name) }
    _ = challenge("bo", "1 6 2 3 4 5")
    plan("ann", ["build 1 b d", "remove 1 b d"])
    expect send("ann", "commit")
      == "Committed 2 steps. The fountain sorts 468 of the 720 arrangements (it was 468)."
    expect send("ann", "failures").starts_with("162345")
    expect reward("ann", "build 1 b d") == "You fixed 1 failure, and earn 2 points."
  })
}

test "a commit with a blocked step makes none of them, until that step is dropped" {
  with_server(() => {
    for name in ["ann", "bo"] { _ = join(name) }
    plan("ann", ["build 1 b d", "build 3 c f"])
    _ = send("bo", "build 3 b f")
    blocked = "! Step 2 is blocked. One of those tubes already has a gate at that height."
    expect send("ann", "commit") == blocked
    expect listen("bo") == [] and not send("bo", "look").contains("1 B D")
    expect send("ann", "plan") == "Step 1: build 1 B D.\nStep 2: build 3 C F.\n{blocked}"

    expect send("ann", "plan drop 2") == "Dropped step 2."
    expect send("ann", "commit")
      == "Committed 1 step. The fountain sorts 576 of the 720 arrangements (it was 492)."
  })
}

test "a planned removal takes whichever gate is in its place at the commit, if it may" {
  with_server(() => {
    for name in ["ann", "bo"] { _ = join(name) }
    for command in ["build 8 a b", "plan remove 8 a b", "remove 8 a b"] { _ = send("ann", command) }
    _ = send("bo", "build 8 a b")
    expect send("ann", "commit")
      == "! Step 1 is blocked. Only its builder can remove that gate, unless it goes idle."

    _ = send("bo", "remove 8 a b")
    expect send("ann", "commit") == "! Step 1 is blocked. There's no such gate. Try: look"

    _ = send("ann", "build 8 a b")
    expect send("ann", "commit")
      == "Committed 1 step. The fountain sorts 468 of the 720 arrangements (it was 468)."
  })
}

test "a commit uses a move for each of its steps, or none if too few are left" {
  with_server(() => {
    _ = join("ann")
    _ = exchange("ann", two_steps.repeat(12))
    expect send("ann", "plan build 8 a b") == "! A plan has room for 24 steps."

    since = checkpoint()
    replies = exchange("ann", "commit\nbuild 8 a b\n{two_steps}")
    expect replies[0].starts_with("Committed 24 steps.") and replies[1] == too_fast

    wait_until(2s, since)
    expect send("ann", "commit") == too_fast

    wait_until(4s, since)
    expect send("ann", "commit").starts_with("Committed 2 steps.")
  })
}

test "a commit of a blocked plan uses no moves" {
  with_server(() => {
    for name in ["ann", "bo"] { _ = join(name) }
    _ = exchange("ann", two_steps.repeat(12))
    _ = send("bo", "build 8 a c")
    expect listen("ann") == ["* bo built 8 A C."]
    expect exchange("ann", "commit\n".repeat(3)) == List.filled(3, Text(first_step_blocked))

    _ = send("bo", "remove 8 a c")
    expect send("ann", "commit").starts_with("Committed 24 steps.")
  })
}

test "a builder with no moves left is still told that their plan is blocked" {
  with_server(() => {
    for name in ["ann", "bo"] { _ = join(name) }
    expect send("ann", "{two_steps.repeat(12)}commit").contains("Committed 24 steps.")
    plan("ann", ["build 7 a b", "build 7 c d"])
    _ = send("bo", "build 7 a c")
    expect send("ann", "commit") == first_step_blocked

    _ = send("bo", "remove 7 a c")
    expect send("ann", "commit") == too_fast
  })
}

test "a plan that only becomes blocked while its commit is being made counts in full" {
  with_server(() => {
    for name in ["ann", "bo"] { _ = join(name) }
    _ = exchange("ann", two_steps.repeat(12))
    set_disk_fault(:slow(200ms))
    _ = post("bo", "build 8 a c")
    wait(10ms)
    expect send("ann", "commit") == first_step_blocked
    expect send("ann", "build 7 a b") == too_fast
  })
}

test "no challenge gets in while a commit replaces a gate" {
  with_server(() => {
    for name in ["ann", "bo"] { _ = join(name) }
    _ = send("ann", "build 1 b d")
    plan("ann", ["remove 1 b d", "build 1 b d"])
    (committed, judged) = simulate(only: [], () => {
      tasks.all(() => send("ann", "commit"), () => send("bo", "challenge 1 6 2 3 4 5\n".repeat(3)))
    })

    expect committed.starts_with("Committed 2 steps.") and judged.count("The gates held.") == 3
  })
}

test "when two plans that want the same tube are committed at once, only one is made, and whole" {
  with_server(() => {
    for name in ["ann", "bo"] { _ = join(name) }
    plan("ann", ["build 6 a b", "build 8 a b"])
    plan("bo", ["build 7 a b", "build 8 b c"])
    replies = simulate(only: [], () => tasks.map(["ann", "bo"], name => send(name, "commit")))
    expect replies.count(reply => reply.starts_with("! Step 2 is blocked.")) == 1

    picture = send("ann", "look")
    expected = if replies[0].starts_with("Committed") { (2, 0) } else { (0, 2) }
    expect (picture.count("by ann"), picture.count("by bo")) == expected
  })
}

test "whatever fails, a commit is saved whole or not at all, and kept if it was confirmed" {
  with_server(() => {
    ann_returns = find_two_failures()
    plan("ann", ["build 1 b d", "build 3 c f"])
    overview = "look\nfailures\nscores"
    before = send("ann", overview)
    reply = simulate(() => send("ann", "commit"))

    power_loss()
    come_back([("ann", ann_returns)])
    after = send("ann", overview)
    if reply.starts_with("Committed") or after != before {
      expect after.contains("sorts 720 of the 720 arrangements, and has 0 failures to fix.")
      expect after.ends_with("You have 4 points.") and not reply.contains("nothing has changed")
    }
  })
}

test "a commit that can't be saved keeps its plan, and works once there's room" {
  with_server(() => {
    _ = find_two_failures()
    plan("ann", ["build 1 b d", "build 3 c f"])
    set_disk_fault(:full)
    expect send("ann", "commit").starts_with("! That couldn't be saved")
    set_disk_fault(:ok)
    expect reward("ann", "commit") == "You fixed 2 failures, and earn 4 points."
  })
}
