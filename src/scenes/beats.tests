// The fountain's own rows: the failures that return, and the gates that go idle.
import server/scenarios { close, power_loss, set_disk_fault, start, wait }
import ./helpers { challenge, connect, join, listen, send, with_beat }

with scenarios

test "a restart doesn't send the failures back to the start of their lap" {
  with_beat("1m", () => {
    _ = join("ann")
    for row in ["1 6 2 3 4 5", "1 2 4 5 6 3"] { _ = challenge("ann", row) }
    for expected in [124563, 162345, 124563] {
      connect("watcher")
      _ = send("watcher", "watch")
      wait(2m)
      expect listen("watcher").filter(line => line.ends_with(" returns:"))
        == ["* Failure {expected} returns:"]
      power_loss()
      close("watcher")
      start([])
    }
  })
}

test "a failure that couldn't return while the disk was full does once there's room" {
  with_beat("1m", () => {
    _ = join("ann")
    _ = challenge("ann", "1 6 2 3 4 5")
    _ = send("ann", "watch")
    set_disk_fault(:full)
    wait(3m)
    expect listen("ann") == []

    set_disk_fault(:ok)
    wait(1m)
    expect listen("ann").first() == "* Failure 162345 returns:"
  })
}

test "a gate that never swaps is highlighted, and then anyone can clear it away" {
  with_beat("10s", () => {
    for name in ["ann", "bo"] { _ = join(name) }
    for height in [7, 8] { _ = send("ann", "build {height} a b") }
    expect not send("bo", "look").contains("IDLE")

    wait(205s)
    expect listen("ann").count(line => line == "* Gate 8 A B is idle, so anyone may remove it.")
      == 1
    expect send("bo", "look").contains("8 A B  50 swaps left  by ann  << IDLE\n")
    expect send("bo", "remove 8 a b").starts_with("Removed 8 A B.")
  })
}
