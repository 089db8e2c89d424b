// Puts what has happened into words.
import ./arrangements { Arrangement, Points }
import ./fountain { Fixes, Fountain, Judgment, Progress }
import ./gates { Renewal, swaps_per_gate }
import ./pictures { gate_name }
import ./plans { Blocked, Plan, Step }
import ./players { Name }
import ./refusal { Refusal }
import ./tubes { Link, Row }

const arrangement_count = arrangements.all_rows.size
const max_leaders = 10

pub fn in_points(points: Points) -> Text { points.with_noun("point", "points") }

pub fn in_failures(count: Size) -> Text { count.with_noun("failure", "failures") }

pub fn numbers(row: Row) -> Text { row.map(number => "{number}").join(" ") }

fn quality(wrong_count: Size) -> Text {
  "The fountain sorts {arrangement_count - wrong_count} of the {arrangement_count} arrangements"
}

pub fn look(state: Fountain) -> Text {
  summary = "{quality(state.count_wrong())}, and has {in_failures(state.failures.size())} to fix."
  "{pictures.of_gates(state.gates)}\n{summary}"
}

pub fn rebuilt(verb: Str, link: Link, progress: Progress) -> Text {
  "{verb} {gate_name(link)}. {outcome(progress)}"
}

pub fn renewed(link: Link, renewal: Renewal) -> Text {
  swaps = "It has {swaps_per_gate} swaps left (it had {renewal.swaps_before})."
  text = "Renewed {gate_name(link)}. {swaps}"
  builder = renewal.kept_by else return text
  "{text}\nIt's still {builder}'s, since it wasn't idle."
}

pub fn committed(step_count: Size, progress: Progress) -> Text {
  "Committed {step_count.with_noun("step", "steps")}. {outcome(progress)}"
}

fn outcome(progress: Progress) -> Text {
  sorted_before = arrangement_count - progress.wrong_before
  text = "{quality(progress.wrong_after)} (it was {sorted_before})."
  Fixes { count, points } = progress.fixes
  if count == 0 { return text }
  reward = "{text}\nYou fixed {in_failures(count)}, and earn {in_points(points)}."
  if progress.paid_before == 0 { return reward }
  "{reward}\nYou've been paid before for fixing {progress.paid_before} of them."
}

fn step_line(number: Int, step: Step) -> Text {
  match step {
    :build(link) => "Step {number}: build {gate_name(link)}."
    :remove(link) => "Step {number}: remove {gate_name(link)}."
  }
}

fn forecast_line(forecast: Progress) -> Text {
  sorted = "{arrangement_count - forecast.wrong_after} of the {arrangement_count} arrangements"
  sorted_now = arrangement_count - forecast.wrong_before
  fixed = "{in_failures(forecast.fixes.count)} for {in_points(forecast.fixes.points)}"
  "The plan would sort {sorted} (now {sorted_now}), and fix {fixed}."
}

pub fn step_added(number: Int, step: Step, forecast: Progress) -> Text {
  "{step_line(number, step)}\n{forecast_line(forecast)}"
}

pub fn blocked(step: Blocked) -> Text { "! Step {step.number} is blocked. {step.reason.message}" }

pub fn look_at_plan(state: Fountain, builder: Name, plan: Plan) -> Text {
  steps = List.filled_by(plan.steps.size, i => step_line(i + 1, plan.steps[i])).join("\n")
  planned = plan.applied_to(state.gates, builder) catch step { return "{steps}\n{blocked(step)}" }
  "{steps}\n{pictures.of_gates(planned)}\n{forecast_line(state.forecast(builder, planned))}"
}

pub fn tried(links: [Link], row: Row) -> Text {
  "{pictures.of_ascent(links, row)}\nThat was only a trial."
}

pub fn challenged(row: Row, judgment: Judgment) -> Text {
  arrangement = arrangements.of(row)
  verdict = match judgment.verdict {
    :in_order => "The gates held. No points."
    :known(finder) => "That's failure {arrangement}, which {finder} has already found. No points."
    :found(points) => "You found failure {arrangement}, and earn {in_points(points)}!"
    :found_again => "Failure {arrangement} is back, but you've been paid for it before. No points."
  }

  "{pictures.of_ascent(judgment.links, row)}\n{verdict}"
}

pub fn failures(state: Fountain) -> Text {
  if state.failures.size() == 0 { return "No failure is known. Can you find one?" }
  links = state.gates.links()
  lines = state.failures.all().to_list().map(((arrangement, failure)) => {
    row = failure.row_for(links)
    course = "{numbers(row)} -> {numbers(tubes.rise(links, row))}"
    "{arrangement}  {course}  found by {failure.finder}, worth {failure.worth}"
  })

  "{lines.join("\n")}\n{in_failures(lines.size)} to fix."
}

// Shows a failure as it happened, and again as it would go now if the gates have changed since.
pub fn replay(state: Fountain, arrangement: Arrangement) -> Text {
  failure = state.failures.get(arrangement) else fail Refusal.no_such_failure
  original = pictures.of_ascent(failure.links, failure.row)
  links = state.gates.links()
  current = pictures.of_ascent(links, failure.row_for(links))
  text = "Failure {arrangement}, as {failure.finder} released it:\n{original}"
  if current == original { text } else { "{text}\nWith the gates as they are now:\n{current}" }
}

pub fn scores(state: Fountain, reader: Name?) -> Text {
  var lines =
    state.leaders(max_leaders).map(((name, points)) => { "{"{points}".pad_start(6)}  {name}" })

  if lines.is_empty() { return "Nobody has joined yet." }
  if reader is some(name) and state.points(name) is some(points) {
    lines.push("You have {in_points(points)}.")
  }

  lines.join("\n")
}
