// Building gates, and looking at them.
import tasks
import server/scenarios
import ./helpers { connect, join, needs_a_name, send, wear, with_server }

with scenarios

test "a gate that one player builds is there for everyone, but a visitor can only look" {
  with_server(() => {
    _ = join("ann")
    expect send("ann", "build 1 d b")
      == "Built 1 B D. The fountain sorts 576 of the 720 arrangements (it was 468)."

    connect("visitor")
    expect send("visitor", "build 8 a b") == needs_a_name
    expect send("visitor", "look") == """
                A   B   C   D   E   F
      surface ~~~~~~~~~~~~~~~~~~~~~~~~
            8   |   |   |   |   |   |
            7   |   |   |   |   |   |
            6   |   |   |   |   |   |
            5   |   o===o   |   |   |   5 B C  50 swaps left
                |   |   |   o===o   |   5 D E  50 swaps left
            4   o===o   |   |   |   |   4 A B  50 swaps left
                |   |   o===o   |   |   4 C D  50 swaps left
                |   |   |   |   o===o   4 E F  50 swaps left
            3   o===========o   |   |   3 A D  50 swaps left
            2   |   o===o   |   |   |   2 B C  50 swaps left
                |   |   |   o===o   |   2 D E  50 swaps left
            1   o===================o   1 A F  50 swaps left
                |   o=======o   |   |   1 B D  50 swaps left  by ann
                |   |   o=======o   |   1 C E  50 swaps left
      The fountain sorts 576 of the 720 arrangements, and has 0 failures to fix.
      """
  })
}

test "a gate's last swap is drawn in the singular, and in line with the others" {
  with_server(() => {
    wear("team", 49)
    expect send("team", "look").contains("4 E F    1 swap left\n")
  })
}

test "when several builders want the same tube at once, only one gets it" {
  with_server(() => {
    for name in ["b", "c", "d"] { _ = join(name) }
    replies =
      simulate(only: [], () => tasks.map(["b", "c", "d"], name => send(name, "build 7 a {name}")))
    expect replies.count(reply => reply.starts_with("Built")) == 1
    expect replies.count(reply => reply.starts_with("! One of those tubes")) == 2
  })
}
