// The fountain's saved state, and the rules that every change keeps. The moves are in its parts.
// No move waits. Each edits a draft, which is thrown away if the move is refused.
part fountain/beats
part fountain/building
part fountain/challenges
part fountain/fixes
part fountain/roster
part fountain/secrecy
part fountain/wear

import server/rules
import server/saved_state
import server/store
import ./arrangements { Arrangement, Points }
import ./gates { Gates, Renewal, Source }
import ./news { News }
import ./plans { Blocked, Plan }
import ./players { KeyHash, Name, Player }
import ./refusal { Refusal }
import ./tubes { Link, Row }

const max_players = 100_000

// A challenge that came out wrong, with the gates that it met.
pub data Failure { row: Row, links: List<Link>, finder: Name, worth: Points }

pub fn Failure.is_fixed_by(self, links: [Link]) -> Bool { arrangements.sorts_all_like(links, @row) }

// The row that shows this failure with these gates. It's the one that was released, unless its
// equal numbers now hide the mistake.
pub fn Failure.row_for(self, links: [Link]) -> Row {
  claim arrangements.of(result) == arrangements.of(@row)
  claim if not @is_fixed_by(links) { not tubes.sorts(links, result) }
  claim if not tubes.sorts(links, @row) { result == @row }

  if tubes.sorts(links, @row) { arrangements.without_ties(@row) } else { @row }
}

data Ranking { points: store.Index<Int> }

Ranking is store.Indexes<Name, Player> {
  fn add_keys(edit self, _name: Name, player: Player) { @points.add(-player.points) }
}

pub type Fountain {
  players: store.Table<Name, Player, store.InMemory, Ranking> = store.Table(max_rows: max_players),
  pub readonly gates: Gates = gates.starting_gates(),

  // The known failures. There is room for all of them, as there are only 720 arrangements.
  pub readonly failures: store.Table<Arrangement, Failure> = store.Table(),

  // What each player has been paid for finding each arrangement.
  payments: store.Table<(Name, Arrangement), Points> = store.Table(),

  // And for fixing it. An older game's points may include fixes that were never recorded.
  fix_payments: store.Table<(Name, Arrangement), Points> = store.Table(),

  last_returned: Arrangement = Arrangement(0),
  is_failures_turn: Bool = true,
  pub readonly news: News = News(),
}

pub Fountain is store.Tables

pub fn Fountain.new() -> Fountain { Fountain {} }

pub fn Fountain.count_wrong(self) -> Size { arrangements.count_wrong(@gates.links()) }

pub const database = saved_state.Database<Fountain>.new()

// Makes a move as one change, and waits until it's on disk.
pub fn save<T: Copy + Owned>(
  move: pure fn(edit Fountain) -> T fails Refusal | Blocked uses nothing,
) -> T {
  claim if succeeds { saved_state.Database.change returned _ }

  database.change(rules.no_caller(), (state, _) => move(edit state))
}

pub Fountain is saved_state.Stored {
  // This runs after every change, and nothing is saved if a rule is broken. It's also proved that
  // no change breaks one.
  fn rules(before: Fountain, after: Fountain, edit tx: saved_state.Tx) {
    names_are_kept = after.players.all_changes(before.players, (_, was, now) => {
      was is none or was?.key_hash == now?.key_hash
    })

    kept_names = tx.keeps_rule("a name stays with its first key", names_are_kept)
    proved require kept_names

    points_are_kept = after.players.all_changes(before.players, (_, was, now) => {
      (was?.points else 0) <= (now?.points else 0)
    })

    kept_points = tx.keeps_rule("points are never taken away", points_are_kept)
    proved require kept_points

    only_fixes_close = after.failures.all_changes(before.failures, (_, was, now) => {
      if was is some(failure) {
        now is none and failure.is_fixed_by(after.gates.links())
      } else {
        true
      }
    })

    kept_failures = tx.keeps_rule("a failure stays as found until it's fixed", only_fixes_close)
    proved require kept_failures

    // A player has room for one record of finding an arrangement and one of fixing it. So with
    // these two rules, nothing can pay for either again.
    payments_are_kept = after.payments.all_old_rows(before.payments, _ => false)
      and after.fix_payments.all_old_rows(before.fix_payments, _ => false)
    kept_payments = tx.keeps_rule("a payment stays on record", payments_are_kept)
    proved require kept_payments

    earned = after.players.total_change(before.players, player => player.points)
    recorded = after.payments.total_change(before.payments, amount_paid)
      + after.fix_payments.total_change(before.fix_payments, amount_paid)
    kept_accounts = tx.keeps_rule("every point that's earned goes on record", earned == recorded)
    proved require kept_accounts

    // These would have to raise too many rows, so they're proved and never run.
    if not tx.skips_proof {
      proved require if before.knows_only_failures() { after.knows_only_failures() }
      proved require if before.knows_only_failures() { after.forgets_no_wrong_row(before) }
    }
  }
}

// The rule and the claims name this one function, so that a proof can match their sums.
fn amount_paid(payment: Points) -> Int { payment }

// Each known failure is kept under its own arrangement, and the gates in place get that wrong.
spec fn Fountain.knows_only_failures(self) -> Bool {
  every arrangement: Arrangement {
    if @failures.row(arrangement) is some(failure) {
      arrangements.of(failure.row) == arrangement and not failure.is_fixed_by(@gates.links())
    }
  }
}

// A row that would have been refused as a known failure `before` is still known, or else it comes
// out in order. So no row can earn points again unless it has really been fixed in between.
spec fn Fountain.forgets_no_wrong_row(self, before: Fountain) -> Bool {
  every row: Row {
    if before.failures.row(arrangements.of(row)) is not none {
      @failures.row(arrangements.of(row)) is not none or tubes.sorts(@gates.links(), row)
    }
  }
}

pub proof fn a_new_fountain_knows_only_failures() { claim Fountain.new().knows_only_failures() }
