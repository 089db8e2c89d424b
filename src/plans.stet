// A builder's private list of changes to the gates. It reserves nothing, so it's tried against the
// gates in place each time that it's used.
import ./gates { Gates }
import ./players { Name }
import ./refusal { Refusal }
import ./tubes { Link }

const max_steps = 24

pub type Step = build(Link) | remove(Link)

// The first step of a plan that can't be made. Steps are numbered from 1.
pub data Blocked { number: Int, reason: Refusal }

pub type Plan { pub readonly steps: List<Step> = [] }

pub fn Plan.new() -> Plan { Plan {} }

fn make(edit planned: Gates, step: Step, builder: Name) {
  match step {
    :build(link) => planned.build(link, builder)
    :remove(link) => planned.remove(link, builder)
  }
}

// Returns the gates as they would be if the builder made each step in turn.
pub fn Plan.applied_to(self, present: Gates, builder: Name) -> Gates {
  var planned = copy present
  for done, step in @steps {
    make(edit planned, step, builder) catch reason { fail Blocked { number: done + 1, reason } }
  }

  planned
}

// Adds a step if it can be made after the others, and returns the gates that they would all leave.
pub fn Plan.add(edit self, step: Step, present: Gates, builder: Name) -> Gates {
  var planned = @applied_to(present, builder)
  if @steps.size >= max_steps { fail Refusal.plan_full }
  make(edit planned, step, builder)
  @steps.push(step)
  planned
}

pub fn Plan.drop(edit self, number: Int) {
  if not (1 <= number <= @steps.size) { fail Refusal.no_such_step }
  _ = @steps.remove(number - 1)
}
