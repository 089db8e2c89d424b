// Names and keys, whatever the disk does.
import codec
import tasks
import server/scenarios {
  checkpoint, kill, power_loss, send_sigterm, set_disk_fault, start, wait, write_bytes,
}
import ../players
import ./helpers {
  Ending, challenge, connect, end_server, exchange, join, listen, needs_a_name, send, sign_in,
  sign_in_line, with_server,
}

with scenarios

fn key_in(line: Str) -> Text { line.cut_last(' ').1 else panic("no key") }

test "only the right key gets a name back, even after a power failure" {
  with_server(() => {
    ann_returns = join("ann")
    bo_returns = join("bo")
    power_loss()
    start([])

    connect("thief")
    expect send("thief", "join ANN") == "! That name is taken. If it's yours: join NAME KEY"
    reply = write_bytes("thief", "{bo_returns.replace("join bo", "join ann")}\n", 1s)
    expect reply.bytes() == "! That name and key don't match. Goodbye.\n" and reply.is_closed()

    sign_in("owner", "ann", ann_returns)
  })
}

test "asking for someone else's name leaves a connection with the name it had" {
  with_server(() => {
    for name in ["ann", "bo"] { _ = join(name) }
    _ = send("ann", "build 8 a b")
    connect("visitor")
    for thief in ["visitor", "bo"] {
      expect send(thief, "join ann").starts_with("! That name is taken.")
    }

    expect send("visitor", "remove 8 a b") == needs_a_name
    expect send("bo", "remove 8 a b").starts_with("! Only its builder")
  })
}

test "a key has 128 bits, and nothing close to it will do" {
  with_server(() => {
    key = key_in(join("ann"))
    expect codec.from_hex(key)?.size == 16

    near_misses: List<Text> = [key[..31], key[1..], "{key}0", codec.hex(players.hash_key(key))]
    for line in near_misses.map(guess => "join ann {guess}") + ["join nobody {key}"] {
      connect(line)
      reply = write_bytes(line, "{line}\nbuild 8 a b\n", 1s)
      expect reply.bytes() == "! That name and key don't match. Goodbye.\n" and reply.is_closed()
    }
  })
}

test "a key goes to its owner alone, and never to the disk or the log" {
  with_server(() => {
    since = checkpoint()
    connect("watcher")
    _ = send("watcher", "watch")
    ann_returns = join("ann")
    _ = challenge("ann", "1 6 2 3 4 5")
    for line in [ann_returns, ann_returns.replace("join ann", "join bo"), "{ann_returns} extra"] {
      connect(line)
      _ = send(line, line)
    }

    key = key_in(ann_returns)
    seen = exchange("watcher", "look\nfailures\nreplay 162345\nscores\njoin ann\njoin ann x\n")
    expect seen.has("* ann joined.") and seen.last() == "! That name and key don't match. Goodbye."
    for secret in [key, codec.hex(players.hash_key(key))] {
      expect not seen.join("\n").contains(secret) and since.places_reached(secret) == []
    }

    expect scenarios.count_writes_containing("ann") > 0
    expect scenarios.count_writes_containing(key) == 0
  })
}

test "when several visitors ask for a name at once, only one gets it" {
  with_server(() => {
    replies = simulate(only: [], () => tasks.map_index(3, i => {
      connect("client-{i}")
      send("client-{i}", "join ann")
    }))

    expect replies.count(reply => reply.starts_with("Welcome, ann.")) == 1
    expect replies.count(reply => reply.starts_with("! That name is taken.")) == 2
  })
}

test "a move that can't be saved says so, and works once there's room" {
  with_server(() => {
    connect("ann")
    set_disk_fault(:full)
    expect send("ann", "join ann")
      == "! That couldn't be saved, so nothing has changed. Try again later."
    set_disk_fault(:ok)
    expect send("ann", "join ann").starts_with("Welcome, ann.")
  })
}

test "a new player's key doesn't wait for the moves that were sent behind it" {
  with_server(() => {
    connect("ann")
    set_disk_fault(:slow(2s))
    reply = write_bytes("ann", "join ann\nbuild 8 a b\nbuild 7 a b\n", 5s).bytes().utf8_lossy()
    kill()
    set_disk_fault(:ok)
    start([])

    connect("again")
    expect send("again", "join ann").starts_with("! That name is taken.")
    expect reply.starts_with("Welcome, ann.")
    expect send("again", sign_in_line(reply)) == "Welcome back, ann."
  })
}

test "a sign-up that a shutdown leaves in doubt still gives its key" {
  with_server(() => {
    since = checkpoint()
    connect("ann")
    set_disk_fault(:slow(5s))
    expect exchange("ann", "join ann\n") == []
    send_sigterm()
    reply = listen("ann")[0]
    set_disk_fault(:ok)
    start([])

    connect("again")
    expect reply.starts_with("! That may not have been saved.")
    expect send("again", "join ann").starts_with("! That name is taken.")
    expect send("again", sign_in_line(reply)) == "Welcome back, ann."
    expect since.places_reached(key_in(reply)) == []
  })
}

test "whatever the disk does, a sign-up that's answered leaves its name free or gives its key" {
  with_server(() => {
    connect("ann")
    set_disk_fault(each(:ok, :full, :error, :slow(2s), :slow(5s), :slow(1m)), optional: true)
    var lines = exchange("ann", "join ann\n")
    wait(each(0s, 10s, 2m))
    end_server(each(Ending.all))
    lines += listen("ann")
    set_disk_fault(:ok)
    start([])

    reply = lines.first() else return  // The server died before it could answer.
    connect("again")
    if send("again", "join ann").starts_with("Welcome, ann.") {
      expect not reply.starts_with("Welcome")
    } else {
      expect send("again", sign_in_line(reply)) == "Welcome back, ann."
    }
  })
}
