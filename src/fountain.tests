import ./bulletins
import ./news { events_since }

// ## The rules on every change
// These tests break each rule on purpose, which the moves never do.

const wrong_row: Row = [1, 6, 2, 3, 4, 5]
const its_fix = Link { height: 1, left: 1, right: 3 }

// Returns whether the rules allow this edit of a fountain in which ann has found one failure,
// and has 2 points on record for fixing 213456.
fn is_allowed(make_edit: fn(edit Fountain) fails Refusal) -> Bool {
  var before = Fountain {}
  before.sign_up("ann", players.hash_key("key"))
  _ = before.challenge("ann", wrong_row)
  before.pay("ann", 2)
  before.fix_payments.put(("ann", Arrangement(213456)), 2)

  var after = copy before, tx = saved_state.fake_tx("", Moment.epoch())
  make_edit(edit after)
  saved_state.run_rules(before, after, edit tx)
  tx.broken_rule is none
}

test "a name can't get another key, or lose points" {
  other_key = players.hash_key("other")
  expect is_allowed(state => state.sign_up("bo", other_key))
  expect not is_allowed(state => state.players.put("ann", Player {
    key_hash: other_key,
    points: 4,
  }))

  expect not is_allowed(state => {
    _ = state.players.update("ann", ann => { ann.points -= 1 })
  })
}

test "a failure can't be forgotten until it's fixed" {
  expect is_allowed(state => { _ = state.build("ann", its_fix) })
  expect not is_allowed(state => state.failures.remove(arrangements.of(wrong_row)))
}

test "a known failure can't be handed to another finder" {
  expect not is_allowed(state => {
    _ = state.failures.update(arrangements.of(wrong_row), failure => { failure.finder = "bo" })
  })
}

test "a payment can't be struck from the record, or altered" {
  paid = (Name("ann"), arrangements.of(wrong_row))
  expect is_allowed(state => { _ = state.challenge("ann", [1, 2, 4, 5, 6, 3]) })
  expect not is_allowed(state => state.payments.remove(paid))
  expect not is_allowed(state => state.payments.put(paid, 0))
}

test "no point can be earned off the record, nor recorded without being earned" {
  fixed = (Name("ann"), arrangements.of(wrong_row))
  expect is_allowed(state => {
    state.pay("ann", 2)
    state.fix_payments.put(fixed, 2)
  })

  expect not is_allowed(state => state.pay("ann", 2))
  expect not is_allowed(state => state.fix_payments.put(fixed, 2))
}

test "a fix's record can't be moved aside, or added to, to pay for it again" {
  fixed = (Name("ann"), Arrangement(213456))
  expect not is_allowed(state => {
    state.fix_payments.remove(fixed)
    state.fix_payments.put((Name("ann"), Arrangement(654321)), 2)
  })

  expect not is_allowed(state => {
    state.pay("ann", 2)
    state.fix_payments.put(fixed, 4)
  })
}

// ## Wear

fn with_players() -> Fountain {
  var state = Fountain { gates: Gates() }
  for name in ["ann", "bo"] { state.sign_up(name, players.hash_key(name)) }
  state
}

test "the challenge that wears a gate out is still judged with that gate" {
  var state = with_players()
  _ = state.build("ann", Link { height: 1, left: 0, right: 1 })
  for _ in 0..50 {
    expect state.challenge("bo", [2, 1, 3, 4, 5, 6]).verdict == :in_order
  }

  expect state.challenge("bo", [2, 1, 3, 4, 5, 6]).verdict == :found(1)
}

test "a failure is fixed when the gate that caused it wears out" {
  var state = with_players()
  _ = state.build("ann", Link { height: 2, left: 0, right: 2 })
  _ = state.build("ann", Link { height: 1, left: 0, right: 1 })
  expect state.challenge("bo", [3, 2, 1, 4, 5, 6]).verdict == :found(1)
  for _ in 0..48 { _ = state.challenge("bo", [2, 1, 3, 4, 5, 6]) }
  expect state.failures.size() == 1

  _ = state.challenge("bo", [2, 1, 3, 4, 5, 6])
  expect state.failures.size() == 0 and state.points("ann") == 0
  expect events_since(state.news, state.news.count - 2)
    == [:wore_out(Link { height: 1, left: 0, right: 1 }), :fixed_by_wear(1)]
}

// ## A builder's pay

// Has this player build the gate that fixes `wrong_row`, and take it out again.
fn Fountain.fix_and_undo(edit self, builder: Name) -> Progress {
  progress = @build(builder, its_fix)
  _ = @remove(builder, its_fix)
  progress
}

fn with_starting_gates() -> Fountain {
  Fountain { ..with_players(), gates: gates.starting_gates() }
}

test "a builder who was paid for fixing an arrangement is still paid for finding it" {
  var state = with_starting_gates()
  _ = state.challenge("bo", wrong_row)
  expect state.fix_and_undo("ann").fixes.points == 2
  expect state.challenge("ann", wrong_row).verdict == :found(2)

  // It's her own failure now, but it has still paid her for a fix before.
  again = state.fix_and_undo("ann")
  expect again.fixes == Fixes { count: 1, points: 0 } and again.paid_before == 1
}

test "an arrangement doesn't pay for a fix again when it comes back worth more" {
  var state = with_starting_gates()
  row: Row = [1, 3, 4, 5, 6, 2]
  last_gate = Link { height: 3, left: 2, right: 5 }
  expect state.challenge("bo", row).verdict == :found(2)
  expect state.build("ann", last_gate).fixes.points == 2
  _ = state.remove("ann", last_gate)

  for (height, left, right) in [(1, 1, 3), (6, 2, 3)] {
    _ = state.build("ann", Link { height, left, right })
  }

  _ = state.challenge("bo", row)
  expect state.failures.get(arrangements.of(row))?.worth == 5
  expect state.build("ann", last_gate).fixes == Fixes { count: 1, points: 0 }
}

test "a fix by wear doesn't use up the payment of the player whose row wore the gate out" {
  var state = with_players()
  harmful = Link { height: 1, left: 0, right: 1 }
  for link in [Link { height: 2, left: 0, right: 2 }, harmful] { _ = state.build("ann", link) }
  _ = state.challenge("bo", [3, 2, 1, 4, 5, 6])
  for _ in 0..49 { _ = state.challenge("ann", [2, 1, 3, 4, 5, 6]) }
  expect state.failures.size() == 0

  _ = state.build("ann", harmful)
  _ = state.challenge("bo", [3, 2, 1, 4, 5, 6])
  expect state.remove("ann", harmful).fixes == Fixes { count: 1, points: 1 }
}

test "points from before fixes were recorded are kept, and don't count as payments" {
  var before = with_starting_gates()
  before.pay("ann", 10)
  _ = before.challenge("bo", wrong_row)

  var after = copy before, tx = saved_state.fake_tx("", Moment.epoch())
  expect after.build("ann", its_fix).paid_before == 0 and after.points("ann") == 12
  saved_state.run_rules(before, after, edit tx)
  expect tx.broken_rule is none
}

// ## Returns

// Runs one beat, and returns the failure that it released, if any.
fn Fountain.returned_at_beat(edit self) -> Arrangement? {
  seen = @news.count
  @beat([1, 2, 3, 4, 5, 6])
  if events_since(@news, seen)[0] is :returned(row, _) { arrangements.of(row) } else { none }
}

test "failures take turns at every other beat, until they're fixed" {
  var state = with_players()
  expect state.returned_at_beat() is none
  _ = state.challenge("bo", [2, 1, 3, 4, 5, 6])
  _ = state.challenge("bo", [1, 2, 3, 4, 6, 5])
  for _ in 0..3 {
    for expected in [Arrangement(123465), Arrangement(213456)] {
      expect state.returned_at_beat() == expected and state.returned_at_beat() is none
    }
  }

  _ = state.build("ann", Link { height: 1, left: 4, right: 5 })
  for _ in 0..3 {
    expect state.returned_at_beat() == Arrangement(213456) and state.returned_at_beat() is none
  }

  _ = state.build("ann", Link { height: 1, left: 0, right: 1 })
  for _ in 0..3 { expect state.returned_at_beat() is none }
}

// Runs a failure's beat and the random row's after it, and returns that failure's number.
fn Fountain.next_return(edit self) -> Int {
  arrangement = @returned_at_beat() else panic("no failure returned")
  expect @returned_at_beat() is none
  Int(arrangement)
}

test "failures that are found or fixed during a lap don't make another miss its turn" {
  var state = with_players()
  for row in [Row([1, 3, 2, 4, 5, 6]), [2, 1, 3, 4, 5, 6], [6, 5, 4, 3, 2, 1]] {
    _ = state.challenge("bo", row)
  }

  expect state.next_return() == 132456

  // One is found behind the last to return, and one ahead of it.
  _ = state.challenge("bo", [1, 2, 3, 4, 6, 5])
  _ = state.challenge("bo", [3, 2, 1, 4, 5, 6])
  expect state.next_return() == 213456

  // The last to return is fixed, and then it breaks and is found again.
  gate = Link { height: 1, left: 0, right: 1 }
  _ = state.build("ann", gate)
  expect state.next_return() == 321456
  _ = state.remove("ann", gate)
  _ = state.challenge("bo", [2, 1, 3, 4, 5, 6])

  expect List.filled_by(6, _ => state.next_return())
    == [654321, 123465, 132456, 213456, 321456, 654321]
}

test "with all 719 failures known, each returns once in a lap" {
  var state = with_players()
  for row in arrangements.all_rows { _ = state.challenge("bo", row) }
  every_failure = arrangements.all_rows.map(row => Int(arrangements.of(row))).sorted()[1..]
  for _ in 0..2 {
    expect List.filled_by(719, _ => state.next_return()) == every_failure
  }
}

test "a failure with equal numbers isn't fixed while its arrangement still fails" {
  var state = with_players()
  state.sign_up("cy", players.hash_key("cy"))
  expect state.challenge("bo", [9, 0, 0, 0, 0, 0]).verdict == :found(1)
  expect state.challenge("cy", [6, 1, 2, 3, 4, 5]).verdict == :known("bo")

  // This gate sorts bo's row, but not cy's.
  expect state.build("ann", Link { height: 1, left: 0, right: 5 }).fixes == Fixes {}
  expect state.challenge("cy", [6, 1, 2, 3, 4, 5]).verdict == :known("bo")
}

test "a failure whose equal numbers now hide it is shown and returns without them" {
  var state = with_players()
  _ = state.challenge("bo", [9, 0, 0, 0, 0, 0])
  _ = state.build("ann", Link { height: 1, left: 0, right: 5 })
  expect reports.failures(state).lines()[0]
    == "612345  6 1 2 3 4 5 -> 5 1 2 3 4 6  found by bo, worth 1"

  (then, now) = reports.replay(state, Arrangement(612345)).cut_text("as they are now:")
  expect then.contains("release   9   0   0   0   0   0")
  expect (now else "").contains("surface   5   1   2   3   4   6   OUT OF ORDER")

  state.beat([1, 2, 3, 4, 5, 6])
  expect events_since(state.news, state.news.count - 1)
    == [:returned([6, 1, 2, 3, 4, 5], state.gates.links())]
}

// ## Scores

test "scores shows the ten best, with ties in order of name" {
  var state = Fountain()
  for name in "l k j i h g f e d c b a".words() { state.sign_up(name, [0; 32]) }
  _ = state.challenge("l", wrong_row)
  expect reports.scores(state, "k").lines().map(line => line.trim()).join(", ")
    == "2  l, 0  a, 0  b, 0  c, 0  d, 0  e, 0  f, 0  g, 0  h, 0  i, You have 0 points."
}

// ## Keys

// Plays a short game that ends with a tie, and returns all that others could be shown of it.
fn seen_by_others(ann_key: Str, bo_key: Str) -> List<Text> {
  var state = Fountain()
  for (name, key) in [("ann", ann_key), ("bo", bo_key), ("cy", "own")] {
    state.sign_up(name, players.hash_key(key))
  }

  var seen: List<Text> = [reports.scores(state, none)]
  for (name, row) in [("ann", wrong_row), ("bo", [1, 2, 4, 5, 6, 3]), ("cy", wrong_row)] {
    seen.push(reports.challenged(row, state.challenge(name, row)))
  }

  seen.push(reports.rebuilt("Built", its_fix, state.build("cy", its_fix)))
  state.beat(wrong_row)
  seen.push(reports.scores(state, "cy"))
  seen.push(bulletins.between(state.news, 0, state.news.count, bulletins.Audience {
    player: none,
    is_watching: true,
  }))

  seen
}

test "scores, news and the replies to moves don't depend on keys" (ann_key: Text, bo_key: Text) {
  expect seen_by_others(ann_key, bo_key) == seen_by_others("a", "b")
}
