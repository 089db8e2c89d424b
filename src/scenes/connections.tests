// How a connection begins, how its lines are read, and how it ends.
import server/scenarios { checkpoint, send_sigterm, wait, write_bytes }
import ./helpers { connect, exchange, join, listen, send, with_beat, with_server }

with scenarios

test "a visitor is welcomed, may mistype, and can leave" {
  with_server(() => {
    expect exchange("ann", "")[0] == "Welcome to the Bubbling Number Fountain!"
    expect send("ann", "\r\nHELP\r").contains("join NAME KEY")
    expect send("ann", "help").contains("at most once for finding it, and once for fixing it.")
    expect send("ann", "help").contains("\n  renew 3 A D ")
    for command in ["plan build", "plan remove", "plan try", "plan drop", "plan clear", "commit"] {
      expect send("ann", "help").contains("\n  {command} ")
    }

    expect send("ann", "hlep") == "! That isn't a command. Try: help"

    reply = write_bytes("ann", "quit\nhelp\n", 1s)
    expect reply.bytes() == "Goodbye.\n" and reply.is_closed()
  })
}

test "a client that begins with nonsense is closed, and its later lines aren't run" {
  with_server(() => {
    connect("stranger")
    reply = write_bytes("stranger", "EHLO there\njoin ann\n", 1s)
    expect reply.bytes() == "! That isn't a command. Connect again, and begin with: help\n"
    expect reply.is_closed()
    _ = join("ann")
  })
}

test "a line that's too long ends the connection" {
  with_server(() => {
    connect("ann")
    expect send("ann", "help".pad_end(257)) == "! That line is too long. Goodbye."
  })
}

test "a line may have 256 bytes, and a name 16 letters and digits" {
  with_server(() => {
    connect("visitor")
    expect send("visitor", "scores".pad_end(256)) == "Nobody has joined yet."
    expect send("visitor", "join ABCDEFGHIJKLMNO1").starts_with("Welcome, abcdefghijklmno1.")
  })
}

test "an unfinished line only ends its connection after five minutes with no more of it" {
  with_beat("10s", () => {
    _ = send("ann", "watch")
    for piece in ["sc", "or", "es"] {
      _ = exchange("ann", piece)
      wait(290s)
    }

    expect send("ann", "") == "Nobody has joined yet."
    _ = exchange("ann", "sc")
    wait(301s)
    expect write_bytes("ann", "", 1s).is_closed()
  })
}

test "a silent visitor is sent home after half an hour, but a watcher may stay" {
  with_server(() => {
    for name in ["visitor", "watcher"] { connect(name) }
    _ = send("watcher", "watch")
    wait(31m)
    expect listen("visitor") == ["! You've been silent for a long time. Goodbye."]
    expect send("watcher", "scores") == "Nobody has joined yet."
  })
}

test "a shutdown says goodbye, and doesn't wait for an idle client" {
  with_server(() => {
    _ = join("ann")
    since = checkpoint()
    send_sigterm()
    expect since.exit_codes() == [0]
    expect checkpoint().at - since.at < 3000
    expect exchange("ann", "") == ["! The fountain is closing. Goodbye."]
  })
}
