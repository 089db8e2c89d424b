// Has the fountain rest once it has released forty rows since anyone's last command, so that a
// forgotten connection doesn't wear the gates away. None of this is saved.
import ./bulletins

const max_rows = 40

pub shared port Rests = RowCount { wake, is_resting, count_row, latest }

// Rests are numbered from 1, and each began once there had been so many events.
pub data Rest { number: Int, events_before: Int }

pub type RowCount { rows: Size = 0, rest: Rest = Rest { number: 0, events_before: 0 } }

pub fn RowCount.new() -> RowCount { RowCount {} }

pub fn RowCount.wake(edit self) { @rows = 0 }

pub fn RowCount.is_resting(self) -> Bool { @rows >= max_rows }

pub fn RowCount.latest(self) -> Rest { @rest }

// Call this once a row's news is out. If a command came while it was being saved, it's then the
// first of the next forty, and nobody is told of a rest.
pub fn RowCount.count_row(edit self, event_count: Int) {
  @rows += 1
  if @rows == max_rows {
    @rest = Rest { number: @rest.number + 1, events_before: event_count }
    bulletins.arrived.wake_all()
  }
}
