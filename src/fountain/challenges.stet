// Judges the rows that players release, and pays for new failures.
part of fountain

pub type Verdict =
  | in_order
  | known(finder: Name)
  | found(Points)
  | found_again  // It had been fixed, but this player was paid for finding it before.

pub data Judgment { links: List<Link>, verdict: Verdict }

// Releasing a row and judging it are one change, so no gate can be moved in between.
pub fn Fountain.challenge(edit self, challenger: Name, row: Row) -> Judgment {
  // A challenge is judged against the gates in place at its release.
  spec held = tubes.sorts((old @gates).links(), row)
  claim result.links == (old @gates).links()
  claim (result.verdict is :in_order) == held

  // It's paid exactly when it's a failure that isn't known, and that hasn't paid this player
  // before.
  spec arrangement = arrangements.of(row)
  spec was_known = (old @failures).row(arrangement) is not none
  spec was_paid = (old @payments).row((challenger, arrangement)) is not none
  spec worth = arrangements.worth((old self).count_wrong())
  claim (result.verdict is :found(_)) == (not held and not was_known and not was_paid)
  claim if result.verdict is :found(points) {
    points > 0 and points == worth and @has_paid_only(challenger, points, old self)
  }

  // Otherwise nobody earns anything, as for a known failure or a row that comes out in order.
  claim if result.verdict is not :found(_) { identical(@players, old @players) }

  // A payment goes on record, and nothing else does.
  claim if result.verdict is :found(points) {
    @payments.row((challenger, arrangement)) == points
      and @payments.differs_only_at(old @payments, (challenger, arrangement))
  } else {
    identical(@payments, old @payments)
  }

  // Neither a find nor a fix by wear uses up anyone's payment for a fix.
  claim identical(@fix_payments, old @fix_payments)

  // A wrong row that's new is known afterward, unless it wore out a gate and that has fixed it.
  claim if not held and not was_known {
    @failures.row(arrangement)
      == if_unfixed(Failure { row, links: result.links, finder: challenger, worth }, @gates.links())
  }

  // No other failure becomes known.
  claim every other: Arrangement {
    if @failures.row(other) is not none and (old @failures).row(other) is none {
      not held and other == arrangement
    }
  }

  claim @gates.follow(old @gates, row, :chosen)
  claim @has_same_turn(old self)

  links = @gates.links()
  judgment = Judgment { links, verdict: @judge(challenger, links, row) }
  @news.tell(:challenged(challenger, row, judgment))
  @wear_gates(row, :chosen)
  judgment
}

fn Fountain.judge(edit self, challenger: Name, links: [Link], row: Row) -> Verdict {
  // Once a row has come out wrong, it's a known failure.
  claim if not tubes.sorts(links, row) { @failures.row(arrangements.of(row)) is not none }

  if tubes.sorts(links, row) { return :in_order }
  arrangement = arrangements.of(row)
  if @failures.get(arrangement) is some(known) { return :known(known.finder) }

  worth = arrangements.worth(arrangements.count_wrong(links))
  @failures.insert(arrangement, Failure { row, links, finder: challenger, worth })

  // Otherwise a player could take their gate out, find the same failure, and be paid each time.
  if @payments.has((challenger, arrangement)) { return :found_again }
  @payments.insert((challenger, arrangement), worth)
  @pay(challenger, worth)
  :found(worth)
}
