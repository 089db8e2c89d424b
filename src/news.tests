// The events after the first `seen`, as far as they're still kept. Other tests use this too.
pub fn events_since(news: News, seen: Int) -> List<Event> { news.between(seen, news.count) }

test "only the latest events are kept" {
  var news = News()
  for count in 0..250 { news.tell(:fixed_by_wear(count)) }
  expect events_since(news, 0).size == 200 and events_since(news, 0)[0] == :fixed_by_wear(50)
  expect events_since(news, 249) == [:fixed_by_wear(249)] and events_since(news, 250) == []
}
