import tasks

// The figures are those in README.md and NOTES.md. A scene shows which limit each command has, but
// would miss a wait that's only a little off.
test "each allowance comes back one at a time, and not a millisecond early or late" {
  (limit, burst, interval) = each((challenges, 5, 5s), (rebuilding, 24, 2s), (sign_ups, 100, 1m))
  for _ in 0..burst { keep_to(limit, "ann") }
  for _ in 0..3 {
    expect keep_to(limit, "ann") fails :too_fast
    _ = tasks.sleep(interval - 1ms)
    expect keep_to(limit, "ann") fails :too_fast
    _ = tasks.sleep(1ms)
    keep_to(limit, "ann")
  }
}
