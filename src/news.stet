// The latest events. Each is saved with the move that caused it, so everyone is told the same
// things in the same order. A connection only keeps its place in them, so a slow one costs nothing.
import server/store
import ./fountain { Fixes, Judgment }
import ./plans { Step }
import ./players { Name }
import ./tubes { Link, Row }

const max_events = 200

pub type Event =
  | joined(Name)
  | built(builder: Name, link: Link, fixes: Fixes)
  | removed(builder: Name, link: Link, fixes: Fixes)
  | renewed(player: Name, link: Link)
  | committed(builder: Name, steps: List<Step>, fixes: Fixes)
  | challenged(challenger: Name, row: Row, judgment: Judgment)
  | rose(row: Row, links: List<Link>)
  | returned(row: Row, links: List<Link>)
  | went_idle(Link)
  | wore_out(Link)
  | fixed_by_wear(count: Size)

pub type News {
  events: store.Table<Int, Event> = store.Table(),
  pub readonly count: Int = 0,  // How many events there have ever been.
}

pub News is store.Tables

pub fn News.new() -> News { News {} }

pub fn News.tell(edit self, take event: Event) {
  @events.insert(@count, event)
  @events.remove(@count - max_events)
  @count += 1
}

// Returns the events that came after the first `seen`, and are among the first `end`, as far as
// they're still kept.
pub fn News.between(self, seen: Int, end: Int) -> List<Event> {
  @events.all().from(seen).before(end).values()
}
