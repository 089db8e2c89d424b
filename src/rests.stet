// Decides when the fountain rests, so that its gates don't wear away with nobody playing. It does
// while nobody is connected, and once it has released forty rows since anyone's last command. None
// of this is saved.

const max_rows = 40

pub shared port Rests = RestTracker { arrive, leave, wake, is_resting, count_row, latest }

// A rest that follows forty rows, which watchers are told of. These are numbered from 1, and each
// began once there had been so many events.
pub data Rest { number: Int, events_before: Int }

pub type RestTracker {
  connections: Int = 0,
  rows_since_command: Size = 0,
  latest_rest: Rest = Rest { number: 0, events_before: 0 },
}

// However a connection ends, its Visit is dropped, and that runs the cleanup.
pub unique type Visit {} cleanup Rests.leave()

pub fn RestTracker.new() -> RestTracker { RestTracker {} }

pub fn RestTracker.arrive(edit self) -> Visit {
  @connections += 1
  Visit {}
}

pub fn RestTracker.leave(edit self) { @connections -= 1 }

pub fn RestTracker.wake(edit self) { @rows_since_command = 0 }

pub fn RestTracker.is_resting(self) -> Bool { @connections == 0 or @rows_since_command >= max_rows }

pub fn RestTracker.latest(self) -> Rest { @latest_rest }

// Call this once a row's news is out. It returns whether that row began a rest. If a command came
// while the row was being saved, it's the first of the next forty, and no rest begins.
pub fn RestTracker.count_row(edit self, event_count: Int) -> Bool {
  @rows_since_command += 1
  if @rows_since_command != max_rows { return false }
  @latest_rest = Rest { number: @latest_rest.number + 1, events_before: event_count }
  true
}
