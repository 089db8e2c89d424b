// A builder's private list of changes to the gates. It reserves nothing, so it's tried against the
// gates in place each time that it's used.
import ./gates { Gate, Gates }
import ./players { Name }
import ./refusal { Refusal }
import ./tubes { Link }

const max_steps = 24

pub type Step = build(Link) | remove(Link)

// The first step of a plan that can't be made. Steps are numbered from 1.
pub data Blocked { number: Int, reason: Refusal }

pub type Plan { pub readonly steps: List<Step> = [] }

pub fn Plan.new() -> Plan { Plan {} }

// Whether the real move would be allowed, with these gates in place.
spec fn can_make(step: Step, all: [Gate], builder: Name) -> Bool {
  match step {
    :build(link) => not all.any(gate => {
      gate.link.height == link.height
        and (gate.link.touches(link.left) or gate.link.touches(link.right))
    })
    :remove(link) =>
      all.any(gate => gate.link == link and (gate.builder == builder or gate.is_idle()))
  }
}

spec fn after_step(step: Step, all: [Gate], builder: Name) -> [Gate] {
  match step {
    :build(link) => all + [Gate { link, builder }]
    :remove(link) => all.filter(gate => gate.link != link)
  }
}

// The gates that are left when these steps are made one by one.
pub spec fn left_by(steps: [Step], present: [Gate], builder: Name) -> [Gate] {
  last = steps.last() else return present
  after_step(last, left_by(steps[..steps.size - 1], present, builder), builder)
}

pub spec fn can_make_all(steps: [Step], present: [Gate], builder: Name) -> Bool {
  every i in 0..steps.size {
    can_make(steps[i], left_by(steps[..i], present, builder), builder)
  }
}

fn make(edit planned: Gates, step: Step, builder: Name) {
  claim succeeds == can_make(step, old planned.all, builder)
  claim if succeeds { planned.all == after_step(step, old planned.all, builder) }

  match step {
    :build(link) => planned.build(link, builder)
    :remove(link) => planned.remove(link, builder)
  }
}

// Returns the gates as they would be if the builder made the steps one by one.
pub fn Plan.applied_to(self, present: Gates, builder: Name) -> Gates {
  claim succeeds == can_make_all(@steps, present.all, builder)
  claim if succeeds { result.all == left_by(@steps, present.all, builder) }

  // No plan can take out, replace or take over a gate that's someone else's and isn't idle.
  claim if succeeds {
    every gate in present.all {
      gate.builder == builder or gate.is_idle() or result.all.has(gate)
    }
  }

  var planned = copy present
  for done, step in @steps {
    invariant planned.all == left_by(@steps[..done], present.all, builder)

    make(edit planned, step, builder) catch reason { fail Blocked { number: done + 1, reason } }
  }

  planned
}

// Adds a step if it can be made after the others, and returns the gates that they would all leave.
pub fn Plan.add(edit self, step: Step, present: Gates, builder: Name) -> Gates {
  claim @steps == if succeeds { old @steps + [step] } else { old @steps }
  claim succeeds
    == (old @steps.size < 24 and can_make_all(old @steps + [step], present.all, builder))
  claim if succeeds { result.all == left_by(@steps, present.all, builder) }

  var planned = @applied_to(present, builder)
  if @steps.size >= max_steps { fail Refusal.plan_full }
  make(edit planned, step, builder)
  @steps.push(step)
  planned
}

pub fn Plan.drop(edit self, number: Int) {
  if not (1 <= number <= @steps.size) { fail Refusal.no_such_step }
  _ = @steps.remove(number - 1)
}
