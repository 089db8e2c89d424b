import addr
import tasks

// A scene's clients are all local, and so aren't limited. This address is.
fn classroom() -> auth_throttle.Source {
  auth_throttle.from_forwarded(addr.parse("203.0.113.7") else panic("not an address"))
}

fn with_ann(key: Str) -> Fountain {
  var state = Fountain()
  state.sign_up("ann", players.hash_key(key))
  state
}

test "other people's wrong keys don't lock out a player at the same address" {
  key = players.new_key()
  state = with_ann(key)
  guess = each("oops", "0".repeat(32))
  for _ in 0..100 {
    expect try_key(classroom(), state, "bo", guess) is not :valid(_)
  }

  expect try_key(classroom(), state, "ann", key) == :valid("ann")
}

test "an address may try thirty short keys, and then one every two seconds" {
  state = with_ann(players.new_key())
  for _ in 0..30 {
    expect try_key(classroom(), state, "ann", "oops") == :invalid
  }

  expect try_key(classroom(), state, "ann", "oops") == :try_later

  _ = tasks.sleep(2s)
  expect try_key(classroom(), state, "ann", "oops") == :invalid
  expect try_key(classroom(), state, "ann", "oops") == :try_later
}
