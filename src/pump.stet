// Releases the fountain's own rows, one at each beat, unless it's resting.
import error
import tasks
import ./arrangements
import ./feed
import ./fountain { database, save }
import ./rests { Rests }
import ./tubes { Row }

pub fn run(beat: Duration) {
  // No row is released during a rest, and each one that's saved is counted before the next.
  claim before save(_) { last Rests.is_resting returned false }
  claim before save(_) {
    after save(_) returned _ { Rests.count_row called }
  }

  while tasks.sleep(beat) is :woke {
    if Rests.is_resting() { continue }
    row = random_row()
    save(state => state.beat(row)) catch e {
      Log.line("can't save a beat: {e}")

      // A row that may have been saved has to count.
      if e is error.Error(failure) and failure.had_no_effect() { continue }
    }

    has_begun_rest = Rests.count_row(database.state().news.count)
    if has_begun_rest { feed.arrived.wake_all() }
  }
}

fn random_row() -> Row {
  var row: Row = [0; tubes.tube_count]
  for edit bubble in row { bubble = Random.below(tubes.max_bubble + 1) }
  row
}

// Rows with little variety would leave useful gates idle, and so open to removal.
test "random rows have every number in every tube, and every arrangement" {
  rows = List.filled_by(20_000, _ => random_row())
  expect Set.of(rows.map(row => arrangements.of(row))).size == 720
  for tube in 0..tubes.tube_count { expect Set.of(rows.map(row => row[tube])).size == 100 }
}
