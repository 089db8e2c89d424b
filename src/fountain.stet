// The fountain's saved state, and the moves that change it. Nothing here waits. Each move edits a
// draft, which is thrown away if the move is refused.
part fountain/building, fountain/fixes, fountain/secrecy

import server/rules
import server/saved_state
import server/store
import ./arrangements { Arrangement, Points }
import ./gates { Gates, Renewal, Source }
import ./news { News }
import ./plans { Blocked, Plan }
import ./players { KeyHash, Name, Player }
import ./refusal { Refusal }
import ./tubes { Link, Row }

const max_players = 100_000

// A challenge that came out wrong, with the gates that it met.
pub data Failure { row: Row, links: List<Link>, finder: Name, worth: Points }

pub fn Failure.is_fixed_by(self, links: [Link]) -> Bool { arrangements.sorts_all_like(links, @row) }

// The row that shows this failure with these gates. It's the one that was released, unless its
// equal numbers now hide the mistake.
pub fn Failure.row_for(self, links: [Link]) -> Row {
  claim arrangements.of(result) == arrangements.of(@row)
  claim if not @is_fixed_by(links) { not tubes.sorts(links, result) }
  claim if not tubes.sorts(links, @row) { result == @row }

  if tubes.sorts(links, @row) { arrangements.without_ties(@row) } else { @row }
}

data Ranking { points: store.Index<Int> }

Ranking is store.Indexes<Name, Player> {
  fn add_keys(edit self, _name: Name, player: Player) { @points.add(-player.points) }
}

pub type Fountain {
  players: store.Table<Name, Player, store.InMemory, Ranking> = store.Table(max_rows: max_players),
  pub readonly gates: Gates = gates.starting_gates(),

  // The known failures. There is room for all of them, as there are only 720 arrangements.
  pub readonly failures: store.Table<Arrangement, Failure> = store.Table(),

  // What each player has been paid for finding each arrangement.
  payments: store.Table<(Name, Arrangement), Points> = store.Table(),

  // And for fixing it. An older game's points may include fixes that were never recorded.
  fix_payments: store.Table<(Name, Arrangement), Points> = store.Table(),

  last_returned: Arrangement = Arrangement(0),
  is_failures_turn: Bool = true,
  pub readonly news: News = News(),
}

pub Fountain is store.Tables

pub fn Fountain.new() -> Fountain { Fountain {} }

pub fn Fountain.count_wrong(self) -> Size { arrangements.count_wrong(@gates.links()) }

pub const database = saved_state.Database<Fountain>.new()

// Makes a move as one change, and waits until it's on disk.
pub fn save<T: Copy + Owned>(
  move: pure fn(edit Fountain) -> T fails Refusal | Blocked uses nothing,
) -> T {
  claim if succeeds { saved_state.Database.change returned _ }

  database.change(rules.no_caller(), (state, _) => move(edit state))
}

pub Fountain is saved_state.Stored {
  // This runs after every change, and nothing is saved if a rule is broken. It's also proved that
  // no change breaks one.
  fn rules(before: Fountain, after: Fountain, edit tx: saved_state.Tx) {
    names_are_kept = after.players.all_changes(before.players, (_, was, now) => {
      was is none or was?.key_hash == now?.key_hash
    })

    kept_names = tx.keeps_rule("a name stays with its first key", names_are_kept)
    proved require kept_names

    points_are_kept = after.players.all_changes(before.players, (_, was, now) => {
      (was?.points else 0) <= (now?.points else 0)
    })

    kept_points = tx.keeps_rule("points are never taken away", points_are_kept)
    proved require kept_points

    only_fixes_close = after.failures.all_changes(before.failures, (_, was, now) => {
      if was is some(failure) {
        now is none and failure.is_fixed_by(after.gates.links())
      } else {
        true
      }
    })

    kept_failures = tx.keeps_rule("a failure stays as found until it's fixed", only_fixes_close)
    proved require kept_failures

    // A player has room for one record of finding an arrangement and one of fixing it. So with
    // these two rules, nothing can pay for either again.
    payments_are_kept = after.payments.all_old_rows(before.payments, _ => false)
      and after.fix_payments.all_old_rows(before.fix_payments, _ => false)
    kept_payments = tx.keeps_rule("a payment stays on record", payments_are_kept)
    proved require kept_payments

    earned = after.players.total_change(before.players, player => player.points)
    recorded = after.payments.total_change(before.payments, amount_paid)
      + after.fix_payments.total_change(before.fix_payments, amount_paid)
    kept_accounts = tx.keeps_rule("every point that's earned goes on record", earned == recorded)
    proved require kept_accounts

    // These would have to raise too many rows, so they're proved and never run.
    if not tx.skips_proof {
      proved require if before.knows_only_failures() { after.knows_only_failures() }
      proved require if before.knows_only_failures() { after.forgets_no_wrong_row(before) }
    }
  }
}

// The rule and the claims name this one function, so that a proof can match their sums.
fn amount_paid(payment: Points) -> Int { payment }

// Each known failure is kept under its own arrangement, and the gates in place get that wrong.
spec fn Fountain.knows_only_failures(self) -> Bool {
  every arrangement: Arrangement {
    if @failures.row(arrangement) is some(failure) {
      arrangements.of(failure.row) == arrangement and not failure.is_fixed_by(@gates.links())
    }
  }
}

// A row that would have been refused as a known failure `before` is still known, or else it comes
// out in order. So no row can earn points again unless it has really been fixed in between.
spec fn Fountain.forgets_no_wrong_row(self, before: Fountain) -> Bool {
  every row: Row {
    if before.failures.row(arrangements.of(row)) is not none {
      @failures.row(arrangements.of(row)) is not none or tubes.sorts(@gates.links(), row)
    }
  }
}

pub proof fn a_new_fountain_knows_only_failures() { claim Fountain.new().knows_only_failures() }

// ## Players

pub fn Fountain.sign_up(edit self, name: Name, key_hash: KeyHash) {
  // Anyone can have a name that's free, while there's room, and nobody can have one that's taken.
  claim succeeds == ((old @players).row(name) is none and (old @players).size() < 100_000)
  claim if succeeds {
    @players.row(name) == Player { key_hash, points: 0 }
      and @players.differs_only_at(old @players, name)
  }

  claim identical(@gates, old @gates) and @has_same_turn(old self)

  if @players.has(name) { fail Refusal.name_taken }
  if @players.size() >= max_players { fail Refusal.no_more_names }
  @players.insert(name, Player { key_hash })
  @news.tell(:joined(name))
}

pub fn Fountain.recognizes(self, name: Name, key: Str) -> Bool {
  // A name is recognized by a key with the hash that it signed up with, and by no other.
  claim result == (@players.row(name)?.key_hash == players.hash_key(key))

  @players.get(name) is some(player) and player.has_key(key)
}

pub fn Fountain.points(self, name: Name) -> Points? { @players.get(name)?.points }

spec fn Fountain.score(self, name: Name) -> Int { @players.row(name)?.points else 0 }

// Whether this player has gained these points since `before`, and nobody else has gained or lost.
spec fn Fountain.has_paid_only(self, name: Name, points: Int, before: Fountain) -> Bool {
  @score(name) == before.score(name) + points and @players.differs_only_at(before.players, name)
}

// The players with the most points, best first, and by name where they tie.
pub fn Fountain.leaders(self, count: Size) -> List<(Name, Points)> {
  best = @players.all_by(it => it.points).limit(count).to_list()
  best.map(((name, player)) => (name, player.points))
}

fn Fountain.pay(edit self, name: Name, points: Points) {
  if not @players.update(name, player => { player.points += points }) {
    panic("only players who have joined make moves")
  }
}

// ## Challenges

pub type Verdict =
  | in_order
  | known(finder: Name)
  | found(Points)
  | found_again  // It had been fixed, but this player was paid for finding it before.

pub data Judgment { links: List<Link>, verdict: Verdict }

// Releasing a row and judging it are one change, so no gate can be moved in between.
pub fn Fountain.challenge(edit self, challenger: Name, row: Row) -> Judgment {
  // A challenge is judged against the gates in place at its release.
  spec held = tubes.sorts((old @gates).links(), row)
  claim result.links == (old @gates).links()
  claim (result.verdict is :in_order) == held

  // It's paid exactly when it's a failure that isn't known, and that hasn't paid this player
  // before.
  spec arrangement = arrangements.of(row)
  spec was_known = (old @failures).row(arrangement) is not none
  spec was_paid = (old @payments).row((challenger, arrangement)) is not none
  spec worth = arrangements.worth((old self).count_wrong())
  claim (result.verdict is :found(_)) == (not held and not was_known and not was_paid)
  claim if result.verdict is :found(points) {
    points > 0 and points == worth and @has_paid_only(challenger, points, old self)
  }

  claim if result.verdict is not :found(_) { identical(@players, old @players) }

  // An already known failure earns nothing, for anyone, and nor does a row that comes out in order.
  claim if held or was_known { identical(@players, old @players) }

  // A payment goes on record, and nothing else does.
  claim if result.verdict is :found(points) {
    @payments.row((challenger, arrangement)) == points
      and @payments.differs_only_at(old @payments, (challenger, arrangement))
  } else {
    identical(@payments, old @payments)
  }

  // Neither a find nor a fix by wear uses up anyone's payment for a fix.
  claim identical(@fix_payments, old @fix_payments)

  // A wrong row that's new is known afterward, unless it wore out a gate and that has fixed it.
  claim if not held and not was_known {
    @failures.row(arrangement)
      == if_unfixed(Failure { row, links: result.links, finder: challenger, worth }, @gates.links())
  }

  // No other failure becomes known.
  claim every other: Arrangement {
    if @failures.row(other) is not none and (old @failures).row(other) is none {
      not held and other == arrangement
    }
  }

  claim @gates.follow(old @gates, row, :chosen)
  claim @has_same_turn(old self)

  links = @gates.links()
  judgment = Judgment { links, verdict: @judge(challenger, links, row) }
  @news.tell(:challenged(challenger, row, judgment))
  @wear_gates(row, :chosen)
  judgment
}

fn Fountain.wear_gates(edit self, row: Row, source: Source) {
  already_idle = @gates.idle_links()
  worn_out = @gates.wear(row, source)
  for link in @gates.idle_links() {
    if not already_idle.has(link) { @news.tell(:went_idle(link)) }
  }

  if worn_out.is_empty() { return }
  for link in worn_out { @news.tell(:wore_out(link)) }

  // A gate can do harm, so losing one can fix a failure. Nobody is paid for that.
  fixed = @close_fixed_failures()
  if not fixed.is_empty() { @news.tell(:fixed_by_wear(fixed.size)) }
}

fn Fountain.judge(edit self, challenger: Name, links: [Link], row: Row) -> Verdict {
  // Once a row has come out wrong, it's a known failure.
  claim if not tubes.sorts(links, row) { @failures.row(arrangements.of(row)) is not none }

  if tubes.sorts(links, row) { return :in_order }
  arrangement = arrangements.of(row)
  if @failures.get(arrangement) is some(known) { return :known(known.finder) }

  worth = arrangements.worth(arrangements.count_wrong(links))
  @failures.insert(arrangement, Failure { row, links, finder: challenger, worth })

  // Otherwise a player could take their gate out, find the same failure, and be paid each time.
  if @payments.has((challenger, arrangement)) { return :found_again }
  @payments.insert((challenger, arrangement), worth)
  @pay(challenger, worth)
  :found(worth)
}

// ## The fountain's own rows

// Releases a known failure at every other beat, and `fresh` at the rest. Neither earns points, and
// a fresh row that fails is left for a challenger to find.
pub fn Fountain.beat(edit self, fresh: Row) {
  // Nobody is paid for a beat, or for a failure that its wear happens to fix.
  claim identical(@players, old @players) and identical(@payments, old @payments)
  claim identical(@fix_payments, old @fix_payments)

  // If any failure is known, one returns at this beat or the next, and never at both.
  spec is_return = old @is_failures_turn and (old @failures).size() > 0
  claim @is_failures_turn == not is_return

  // It's the first in line, and it counts as a chosen row. Only the fresh row counts as fresh.
  claim if is_return {
    (old self).is_first_in_line(@last_returned)
      and (old @failures).row(@last_returned) is some(failure)
      and @gates.follow(old @gates, failure.row_for((old @gates).links()), :chosen)
  } else {
    @last_returned == old @last_returned and @gates.follow(old @gates, fresh, :fresh)
  }

  // Nothing returns twice while another failure waits. The one that returns goes behind every
  // other, and no arrangement, known or not, ever gets ahead of a failure that's waiting.
  claim every waiting: Arrangement {
    if is_return and (old @failures).row(waiting) is not none and waiting != @last_returned {
      @is_ahead(waiting, @last_returned) and every other: Arrangement {
        if @is_ahead(other, waiting) { (old self).is_ahead(other, waiting) }
      }
    }
  }

  // A beat makes no failure known.
  claim every arrangement: Arrangement {
    if (old @failures).row(arrangement) is none { @failures.row(arrangement) is none }
  }

  if @is_failures_turn and @next_to_return() is some((arrangement, failure)) {
    @last_returned = arrangement
    @is_failures_turn = false
    row = failure.row_for(@gates.links())
    @news.tell(:returned(row, @gates.links()))
    @wear_gates(row, :chosen)
  } else {
    @is_failures_turn = true
    @news.tell(:rose(fresh, @gates.links()))
    @wear_gates(fresh, :fresh)
  }
}

// Whether `a` comes before `b`, counting upward from the last failure to return and then round.
spec fn Fountain.is_ahead(self, a: Arrangement, b: Arrangement) -> Bool {
  last = @last_returned
  last < a < b or b <= last < a or a < b <= last
}

spec fn Fountain.is_first_in_line(self, arrangement: Arrangement) -> Bool {
  every other: Arrangement {
    if @failures.row(other) is not none { not @is_ahead(other, arrangement) }
  }
}

// Whether the line of failures, and whose beat is next, are as they were `before`.
spec fn Fountain.has_same_turn(self, before: Fountain) -> Bool {
  @last_returned == before.last_returned and @is_failures_turn == before.is_failures_turn
}

// The failures go round in the order of their numbers, so new ones can't keep an old one waiting
// for more than a lap.
fn Fountain.next_to_return(self) -> (Arrangement, Failure)? {
  claim match result {
    some((arrangement, failure)) =>
      @failures.row(arrangement) == failure and @is_first_in_line(arrangement)
    none => @failures.size() == 0
  }

  var later = @failures.all().after(@last_returned), from_start = @failures.all()
  row = try (later.next() else from_start.next())
  (row.key(), row.value())
}
