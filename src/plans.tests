const left_pair = Link { height: 8, left: 0, right: 1 }
const overlapping = Link { height: 8, left: 1, right: 2 }
const right_pair = Link { height: 8, left: 4, right: 5 }

fn anns_plan(steps: [Step], present: Gates) -> Plan {
  var plan = Plan()
  for step in steps { _ = plan.add(step, present, "ann") }
  plan
}

test "a step is checked with the earlier ones made, and one that's refused isn't added" {
  var plan = anns_plan([:build(left_pair)], Gates())
  expect plan.add(:build(overlapping), Gates(), "ann") fails Refusal.tube_taken
  expect plan.add(:remove(overlapping), Gates(), "ann") fails Refusal.no_such_gate
  expect plan.add(:remove(left_pair), Gates(), "ann").links() == []
  expect plan.add(:build(overlapping), Gates(), "ann").links() == [overlapping]
  expect plan.steps == [:build(left_pair), :remove(left_pair), :build(overlapping)]
}

test "a drop can block later steps, and the first of them is named" {
  var plan = anns_plan(
    [:build(left_pair), :build(right_pair), :remove(right_pair), :remove(left_pair)],
    Gates(),
  )
  plan.drop(1)
  expect plan.applied_to(Gates(), "ann") fails Blocked { number: 3, reason: :no_such_gate }
  plan.drop(1)
  expect plan.applied_to(Gates(), "ann") fails Blocked { number: 1, reason: :no_such_gate }
  expect plan.drop(each(Int.min_value(), 0, 3)) fails :no_such_step
}

test "another builder's idle gate can be replaced by one of mine, unless it swaps first" {
  var present = Gates()
  present.build(left_pair, "bo")
  _ = present.wear([2, 1, 3, 4, 5, 6], :random)
  for _ in 0..20 { _ = present.wear([1, 2, 3, 4, 5, 6], :random) }
  plan = anns_plan([:remove(left_pair), :build(left_pair)], present)
  expect plan.applied_to(present, "ann").all
    == [gates.Gate { link: left_pair, builder: "ann", swaps_left: 50, rows_since_swap: 0 }]

  _ = present.wear([2, 1, 3, 4, 5, 6], :chosen)
  expect plan.applied_to(present, "ann") fails Blocked { number: 1, reason: :not_yours }
}

test "a full plan refuses any step, but says first if it's blocked" {
  steps =
    List.filled_by(24, i => if i % 2 == 0 { Step.build(left_pair) } else { :remove(left_pair) })
  var present = Gates(), plan = anns_plan(steps, present)
  step = each(Step.build(right_pair), Step.remove(right_pair))
  expect plan.add(step, present, "ann") fails Refusal.plan_full

  present.build(overlapping, "bo")
  expect plan.add(step, present, "ann") fails Blocked { number: 1, reason: :tube_taken }
  expect plan.steps == steps
}
