// How often a player may move, and an address sign up.
import server/scenarios { checkpoint, wait }
import ./helpers {
  challenge, connect, exchange, join, send, sign_in, too_fast, wait_until, with_server,
}

with scenarios

test "a player gets five challenges at once and then one every five seconds, on any connection" {
  with_server(() => {
    ann_returns = join("ann")
    _ = join("bo")
    for _ in 0..5 {
      expect challenge("ann", "1 2 3 4 5 6") == "The gates held. No points."
    }

    sign_in("second", "ann", ann_returns)
    expect challenge("second", "1 6 2 3 4 5") == too_fast
    expect challenge("bo", "1 6 2 3 4 5").starts_with("You found")

    wait(5s)
    expect challenge("ann", "1 2 3 4 5 6") == "The gates held. No points."
    expect challenge("ann", "1 2 3 4 5 6") == too_fast
  })
}

test "a builder who has used up their moves gets another after two seconds, and at most 24" {
  with_server(() => {
    _ = join("ann")
    since = checkpoint()
    burst = exchange("ann", "build 8 a b\nremove 8 a b\n".repeat(12))
    expect burst.size == 24 and not burst.any(line => line.starts_with("!"))

    wait_until(1s, since)
    expect send("ann", "build 8 a b") == too_fast

    wait_until(2s, since)
    replies = exchange("ann", "build 8 a b\nremove 8 a b\n")
    expect replies is [built, refused] and built.starts_with("Built 8 A B.") and refused == too_fast

    wait(2m)
    flood = exchange("ann", "remove 8 a b\nbuild 8 a b\n".repeat(13))
    expect flood.size == 26 and flood.count(line => line == too_fast) == 2
  })
}

test "an address that has used up its sign-ups gets another after a minute, and at most 100" {
  with_server(() => {
    connect("class")
    since = checkpoint()
    burst = exchange("class", List.filled_by(100, i => "join p{i}\n").join(""))
    expect burst.count(line => line.starts_with("Welcome, p")) == 100

    wait_until(59s, since)
    expect send("class", "join x") == too_fast

    wait_until(1m, since)
    replies = exchange("class", "join x\njoin y\n").filter(line => not line.starts_with("*"))
    expect replies is [joined, refused]
      and joined.starts_with("Welcome, x.")
      and refused == too_fast

    // The count is the address's, so a name from another connection is part of it.
    wait(2h)
    _ = join("ann")
    connect("flood")
    flood = exchange("flood", List.filled_by(101, i => "join q{i}\n").join(""))
    expect flood.size == 101 and flood.count(line => line == too_fast) == 2
  })
}
