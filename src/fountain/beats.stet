// The fountain's own rows, and the order in which failures return.
part of fountain

// Releases a known failure at every other beat, and `random_row` at the others. Neither earns
// points, and a random row that fails is left for a challenger to find.
pub fn Fountain.beat(edit self, random_row: Row) {
  // Nobody is paid for a beat, or for a failure that its wear happens to fix.
  claim identical(@players, old @players) and identical(@payments, old @payments)
  claim identical(@fix_payments, old @fix_payments)

  // If any failure is known, one returns at this beat or the next, and never at both.
  spec is_return = old @is_failures_turn and (old @failures).size() > 0
  claim @is_failures_turn == not is_return

  // It's the first in line, and it counts as a chosen row. Otherwise the random row rises.
  claim if is_return {
    (old self).is_first_in_line(@last_returned)
      and (old @failures).row(@last_returned) is some(failure)
      and @gates.follow(old @gates, failure.row_for((old @gates).links()), :chosen)
  } else {
    @last_returned == old @last_returned and @gates.follow(old @gates, random_row, :random)
  }

  // Nothing returns twice while another failure waits. The one that returns goes behind every
  // other, and no arrangement, known or not, ever gets ahead of a failure that's waiting.
  claim every waiting: Arrangement {
    if is_return and (old @failures).row(waiting) is not none and waiting != @last_returned {
      @is_ahead(waiting, @last_returned) and every other: Arrangement {
        if @is_ahead(other, waiting) { (old self).is_ahead(other, waiting) }
      }
    }
  }

  // A beat makes no failure known.
  claim every arrangement: Arrangement {
    if (old @failures).row(arrangement) is none { @failures.row(arrangement) is none }
  }

  if @is_failures_turn and @next_to_return() is some((arrangement, failure)) {
    @last_returned = arrangement
    @is_failures_turn = false
    row = failure.row_for(@gates.links())
    @news.tell(:returned(row, @gates.links()))
    @wear_gates(row, :chosen)
  } else {
    @is_failures_turn = true
    @news.tell(:rose(random_row, @gates.links()))
    @wear_gates(random_row, :random)
  }
}

// Whether `a` comes before `b`, counting upward from the last failure to return and then round.
spec fn Fountain.is_ahead(self, a: Arrangement, b: Arrangement) -> Bool {
  last = @last_returned
  last < a < b or b <= last < a or a < b <= last
}

spec fn Fountain.is_first_in_line(self, arrangement: Arrangement) -> Bool {
  every other: Arrangement {
    if @failures.row(other) is not none { not @is_ahead(other, arrangement) }
  }
}

// Whether the line of failures, and whose beat is next, are as they were `before`.
spec fn Fountain.has_same_turn(self, before: Fountain) -> Bool {
  @last_returned == before.last_returned and @is_failures_turn == before.is_failures_turn
}

// The failures go round in the order of their numbers, so new ones can't keep an old one waiting
// for more than a lap.
fn Fountain.next_to_return(self) -> (Arrangement, Failure)? {
  claim match result {
    some((arrangement, failure)) =>
      @failures.row(arrangement) == failure and @is_first_in_line(arrangement)
    none => @failures.size() == 0
  }

  var later = @failures.all().after(@last_returned), from_start = @failures.all()
  row = try (later.next() else from_start.next())
  (row.key(), row.value())
}
