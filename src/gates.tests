fn link(height: tubes.Height, left: tubes.Tube, right: tubes.Tube) -> Link {
  Link { height, left, right }
}

test "a gate can't share a tube at its height, but may cross another gate" {
  var gates = Gates {}
  gates.build(link(2, 1, 3), "ann")
  clashing = each(link(2, 1, 3), link(2, 0, 1), link(2, 1, 2), link(2, 2, 3), link(2, 3, 5))
  expect gates.build(clashing, "bo") fails :tube_taken

  gates.build(link(2, 2, 4), "bo")
  gates.build(link(3, 1, 3), "bo")
  expect gates.links() == [link(2, 1, 3), link(2, 2, 4), link(3, 1, 3)]
}

test "two more gates make the starting ones sort any row" (row: tubes.Row) {
  var gates = starting_gates()
  gates.build(link(1, 1, 3), "ann")
  gates.build(link(3, 2, 5), "ann")
  expect tubes.sorts(gates.links(), row)
}

test "only its builder can remove a gate, which frees its tubes" {
  var gates = Gates {}
  gates.build(link(2, 1, 3), "ann")
  expect gates.remove(link(2, 1, 3), "bo") fails :not_yours
  expect gates.remove(each(link(2, 1, 2), link(3, 1, 3)), "ann") fails :no_such_gate

  gates.remove(link(2, 1, 3), "ann")
  gates.build(link(2, 1, 2), "bo")
  expect gates.links() == [link(2, 1, 2)]
}

test "a gate wears only when it swaps, and is gone after its fiftieth swap" {
  var gates = Gates {}
  for each_link in [link(1, 0, 1), link(2, 0, 1)] { gates.build(each_link, "ann") }
  for _ in 0..49 {
    expect gates.wear([2, 1, 3, 4, 5, 6], :chosen) == []
      and gates.wear([1, 1, 3, 4, 5, 6], :chosen) == []
  }

  expect gates.all.map(gate => gate.swaps_left) == [1, 50]
  expect gates.wear([2, 1, 3, 4, 5, 6], :chosen) == [link(1, 0, 1)]
  expect gates.all == [Gate { link: link(2, 0, 1), builder: "ann", swaps_left: 50 }]
}

test "anyone may remove a gate once twenty random rows have passed it without a swap" {
  var gates = Gates {}
  gates.build(link(1, 0, 1), "ann")
  for _ in 0..19 { _ = gates.wear([1, 2, 3, 4, 5, 6], :random) }
  for _ in 0..99 { _ = gates.wear([1, 2, 3, 4, 5, 6], :chosen) }
  expect gates.remove(link(1, 0, 1), "bo") fails :not_yours

  _ = gates.wear([1, 2, 3, 4, 5, 6], :random)
  var used_again = copy gates
  _ = used_again.wear([2, 1, 3, 4, 5, 6], each(:random, :chosen))
  expect used_again.remove(link(1, 0, 1), "bo") fails :not_yours

  gates.remove(link(1, 0, 1), "bo")
  expect gates.all == []
}

test "a gate can be renewed once it has ten swaps left or fewer, and no other is touched" {
  swaps_left = SwapsLeft(each(1..=50))
  worn = Gate { link: link(1, 0, 1), builder: none, swaps_left, rows_since_swap: 7 }
  other = Gate { link: link(2, 0, 1), builder: "bo", swaps_left: 3, rows_since_swap: 25 }
  var gates = Gates { all: [worn, other] }
  expect gates.renew(each(link(1, 0, 2), link(3, 0, 1)), "ann") fails :no_such_gate

  if swaps_left <= 10 {
    expect gates.renew(worn.link, "ann") == Renewal { swaps_before: swaps_left, kept_by: none }
    expect gates.all
      == [Gate { link: worn.link, builder: "ann", swaps_left: 50, rows_since_swap: 0 }, other]
  } else {
    expect gates.renew(worn.link, "ann") fails :not_worn
    expect gates.all == [worn, other]
  }
}

test "renewing someone else's gate only takes it over if it's idle" {
  (rows_since_swap, owner) = each((0, "ann"), (19, "ann"), (20, "bo"))
  place = link(1, 0, 1)
  var gates = Gates { all: [Gate { link: place, builder: "ann", swaps_left: 10, rows_since_swap }] }
  kept_by: Name? = if owner == "ann" { "ann" } else { none }
  expect gates.renew(place, "bo") == Renewal { swaps_before: 10, kept_by }
  expect gates.all == [Gate { link: place, builder: owner, swaps_left: 50, rows_since_swap: 0 }]
}
