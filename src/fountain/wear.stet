// What any row does to the gates, whether a challenge or a beat released it.
part of fountain

fn Fountain.wear_gates(edit self, row: Row, source: Source) {
  already_idle = @gates.idle_links()
  worn_out = @gates.wear(row, source)
  for link in @gates.idle_links() {
    if not already_idle.has(link) { @news.tell(:went_idle(link)) }
  }

  if worn_out.is_empty() { return }
  for link in worn_out { @news.tell(:wore_out(link)) }

  // A gate can do harm, so losing one can fix a failure. Nobody is paid for that.
  fixed = @close_fixed_failures()
  if not fixed.is_empty() { @news.tell(:fixed_by_wear(fixed.size)) }
}
