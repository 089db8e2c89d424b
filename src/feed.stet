// Keeps each connection's place in the news, so that it hears of everything once and in order.
import tasks
import ./bulletins { Audience }
import ./fountain { database }
import ./rests { Rests }

// This is woken whenever there's an event or a rest to tell of.
pub const arrived = tasks.Notify.new()

pub type Feed { events_seen: Int, rests_seen: Int }

// A new feed only tells of what happens from now on.
pub fn Feed.new() -> Feed {
  Feed { events_seen: database.state().news.count, rests_seen: Rests.latest().number }
}

pub fn Feed.is_behind(self) -> Bool {
  database.state().news.count > @events_seen or Rests.latest().number > @rests_seen
}

// Moves past all the news that there is, and returns what this audience is told of it.
pub fn Feed.catch_up(edit self, audience: Audience) -> Text {
  @advance_to(database.state().news.count, audience)
}

// The same, but it stops after the first `end` events. A rest is told in its place among them.
pub fn Feed.advance_to(edit self, end: Int, audience: Audience) -> Text {
  start = @events_seen
  @events_seen = end

  rest = Rests.latest()
  if rest.number > @rests_seen and rest.events_before <= end {
    @rests_seen = rest.number
    if audience.is_watching {
      before_rest = news_between(start, rest.events_before, audience)
      after_rest = news_between(rest.events_before, end, audience)
      return "{before_rest}{bulletins.resting}{after_rest}"
    }
  }

  news_between(start, end, audience)
}

fn news_between(start: Int, end: Int, audience: Audience) -> Text {
  bulletins.between(database.state().news, start, end, audience)
}

// Wakes the connections after each event. They can't wait on the store, which knows nothing of
// rests.
pub fn follow_news() {
  while not tasks.is_canceled() {
    seen = database.state().news.count
    arrived.wake_all()
    news = database.watch(state => state.news.count > seen) catch e {
      Log.line("can't follow the news: {e}")
      _ = tasks.sleep(1s)
      continue
    }

    _ = news.key.wait_until(forever, () => news.is_due())
  }
}
