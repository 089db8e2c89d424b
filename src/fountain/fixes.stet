// Which failures a change to the gates fixes, and what that pays its builder.
part of fountain

// How many failures a change to the gates has fixed, and what its builder has earned by that.
pub data Fixes { count: Size = 0, points: Points = 0 }

// What a builder's move has done to the fountain.
pub data Progress {
  wrong_before: Size,
  wrong_after: Size,
  fixes: Fixes,
  paid_before: Size,  // How many of the fixed failures had already paid this builder for a fix.
}

// ## The rules, as the claims state them

// Whether the builder, and nobody else, has been paid the worth of each failure that was known
// `before`, that the gates now get right, and that owed them for a fix.
spec fn Fountain.has_paid_for_fixes(self, builder: Name, told: Progress, before: Fountain) -> Bool {
  fixed = before.fixed_by(@gates.links())
  fixes = told.fixes
  fixes.count == fixed.size
    and told.paid_before == fixed.count(((arrangement, _)) => {
      before.fix_payments.row((builder, arrangement)) is not none
    })
    and fixes.points == fixed.sum(((arrangement, failure)) => {
      if before.owes_for_fixing(builder, arrangement, failure) { failure.worth } else { 0 }
    })
    and @has_paid_only(builder, fixes.points, before)
}

// A fix earns if another player found the failure, and its arrangement hasn't paid for a fix by
// this builder before.
spec fn Fountain.owes_for_fixing(
  self,
  builder: Name,
  arrangement: Arrangement,
  failure: Failure,
) -> Bool {
  failure.finder != builder and @fix_payments.row((builder, arrangement)) is none
}

// Whether just the fixes that were paid for have gone on record. So nothing else uses up anyone's
// payment for a fix or for a find.
spec fn Fountain.has_recorded_fixes(self, builder: Name, before: Fountain) -> Bool {
  earned = @score(builder) - before.score(builder)
  identical(@payments, before.payments)
    and @fix_payments.sum_change(before.fix_payments, amount_paid) == earned
    and every name: Name {
      every arrangement: Arrangement {
        if name == builder
            and before.failures.row(arrangement) is some(failure)
            and failure.is_fixed_by(@gates.links())
            and before.owes_for_fixing(builder, arrangement, failure) {
          @fix_payments.row((name, arrangement)) == failure.worth
        } else {
          @fix_payments.row((name, arrangement)) == before.fix_payments.row((name, arrangement))
        }
      }
    }
}

// Whether just those failures are still known that were known `before`, and that still go wrong.
spec fn Fountain.has_closed_fixes(self, before: Fountain) -> Bool {
  every arrangement: Arrangement {
    @failures.row(arrangement) == if_unfixed(before.failures.row(arrangement), @gates.links())
  }
}

spec fn if_unfixed(known: Failure?, links: [Link]) -> Failure? {
  if known is some(failure) and not failure.is_fixed_by(links) { known } else { none }
}

// The known failures that these gates get right.
spec fn Fountain.fixed_by(self, links: [Link]) -> [(Arrangement, Failure)] {
  @failures.entries().filter(((_, failure)) => failure.is_fixed_by(links))
}

// ## Forecasting and paying

// What this builder's next move would do, if it left these gates.
pub fn Fountain.forecast(self, builder: Name, planned: Gates) -> Progress {
  links = planned.links()
  fixed = @failures.all().to_list().filter(((_, failure)) => failure.is_fixed_by(links))
  points = @owed_to(builder, fixed).sum(entry => entry.1.worth)
  Progress {
    wrong_before: @count_wrong(),
    wrong_after: arrangements.count_wrong(links),
    fixes: Fixes { count: fixed.size, points },
    paid_before: @count_paid_before(builder, fixed),
  }
}

fn Fountain.finish_rebuilding(edit self, builder: Name, wrong_before: Size) -> Progress {
  claim @has_paid_for_fixes(builder, result, old self)
  claim @has_recorded_fixes(builder, old self)
  claim result == Progress { ..(old self).forecast(builder, @gates), wrong_before }
  claim @has_closed_fixes(old self)

  fixed = @close_fixed_failures()
  paid_before = @count_paid_before(builder, fixed)
  fixes = Fixes { count: fixed.size, points: @pay_for_fixes(builder, fixed) }
  Progress { wrong_before, wrong_after: @count_wrong(), fixes, paid_before }
}

// Call this whenever a gate has come or gone. It returns the failures that now come out in order.
fn Fountain.close_fixed_failures(edit self) -> List<(Arrangement, Failure)> {
  // A failure stays known exactly as long as the gates get it wrong.
  claim @has_closed_fixes(old self)
  claim result == (old self).fixed_by(@gates.links())

  links = @gates.links()
  var fixed = List<(Arrangement, Failure)>()
  for (arrangement, failure) in @failures.all().to_list() {
    if failure.is_fixed_by(links) {
      @failures.remove(arrangement)
      fixed.push((arrangement, failure))
    }
  }

  fixed
}

fn Fountain.count_paid_before(self, builder: Name, fixed: [(Arrangement, Failure)]) -> Size {
  fixed.count(((arrangement, _)) => @fix_payments.has((builder, arrangement)))
}

fn Fountain.owed_to(
  self,
  builder: Name,
  fixed: [(Arrangement, Failure)],
) -> List<(Arrangement, Failure)> {
  fixed.filter(((arrangement, failure)) => {
    failure.finder != builder and not @fix_payments.has((builder, arrangement))
  })
}

// Returns the points paid. A builder's own failure earns nothing, and isn't recorded.
fn Fountain.pay_for_fixes(edit self, builder: Name, fixed: [(Arrangement, Failure)]) -> Points {
  owed = @owed_to(builder, fixed)
  points = record_fixes(edit @fix_payments, builder, owed)
  @pay(builder, points)
  points
}

// Returns the total that has gone on record.
fn record_fixes(
  edit record: store.Table<(Name, Arrangement), Points>,
  builder: Name,
  owed: [(Arrangement, Failure)],
) -> Points {
  claim result == owed.sum(entry => entry.1.worth)
  claim record.sum_change(old record, amount_paid) == result
  claim every entry in owed { record.row((builder, entry.0)) == entry.1.worth }
  claim every key: (Name, Arrangement) {
    record.row(key) == (old record).row(key)
      or ((old record).row(key) is none
        and key.0 == builder
        and owed.any(entry => entry.0 == key.1))
  }

  for done, (arrangement, failure) in owed {
    invariant record.sum_change(old record, amount_paid) == owed[..done].sum(entry => entry.1.worth)

    record.insert((builder, arrangement), failure.worth)
  }

  owed.sum(entry => entry.1.worth)
}
