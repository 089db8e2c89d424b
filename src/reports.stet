// Puts what has happened into words.
import ./arrangements { Arrangement, Points }
import ./fountain { Fixes, Fountain, Judgment, Progress }
import ./pictures { gate_name }
import ./players { Name }
import ./refusal { Refusal }
import ./tubes { Link, Row }

const arrangement_count = arrangements.all_rows.size
const max_leaders = 10

pub fn in_points(points: Points) -> Text { points.with_noun("point", "points") }

pub fn in_failures(count: Size) -> Text { count.with_noun("failure", "failures") }

pub fn numbers(row: Row) -> Text { row.map(number => "{number}").join(" ") }

fn quality(wrong_count: Size) -> Text {
  "The fountain sorts {arrangement_count - wrong_count} of the {arrangement_count} arrangements"
}

pub fn look(state: Fountain) -> Text {
  summary = "{quality(state.count_wrong())}, and has {in_failures(state.failures.size())} to fix."
  "{pictures.of_gates(state.gates)}\n{summary}"
}

pub fn rebuilt(verb: Str, link: Link, progress: Progress) -> Text {
  sorted_before = arrangement_count - progress.wrong_before
  text = "{verb} {gate_name(link)}. {quality(progress.wrong_after)} (it was {sorted_before})."
  Fixes { count, points } = progress.fixes
  if count == 0 { return text }
  reward = "{text}\nYou fixed {in_failures(count)}, and earn {in_points(points)}."
  if progress.paid_before == 0 { return reward }
  "{reward}\nYou've been paid before for fixing {progress.paid_before} of them."
}

pub fn challenged(row: Row, judgment: Judgment) -> Text {
  arrangement = arrangements.of(row)
  verdict = match judgment.verdict {
    :in_order => "The gates held. No points."
    :known(finder) => "That's failure {arrangement}, which {finder} has already found. No points."
    :found(points) => "You found failure {arrangement}, and earn {in_points(points)}!"
    :found_again => "Failure {arrangement} is back, but you've been paid for it before. No points."
  }

  "{pictures.of_ascent(judgment.links, row)}\n{verdict}"
}

pub fn failures(state: Fountain) -> Text {
  if state.failures.size() == 0 { return "No failure is known. Can you find one?" }
  links = state.gates.links()
  lines = state.failures.all().to_list().map(((arrangement, failure)) => {
    row = failure.row_for(links)
    course = "{numbers(row)} -> {numbers(tubes.rise(links, row))}"
    "{arrangement}  {course}  found by {failure.finder}, worth {failure.worth}"
  })

  "{lines.join("\n")}\n{in_failures(lines.size)} to fix."
}

// Shows a failure as it happened, and again as it would go now if the gates have changed since.
pub fn replay(state: Fountain, arrangement: Arrangement) -> Text {
  failure = state.failures.get(arrangement) else fail Refusal.no_such_failure
  original = pictures.of_ascent(failure.links, failure.row)
  links = state.gates.links()
  current = pictures.of_ascent(links, failure.row_for(links))
  text = "Failure {arrangement}, as {failure.finder} released it:\n{original}"
  if current == original { text } else { "{text}\nWith the gates as they are now:\n{current}" }
}

pub fn scores(state: Fountain, reader: Name?) -> Text {
  var lines =
    state.leaders(max_leaders).map(((name, points)) => { "{"{points}".pad_start(6)}  {name}" })

  if lines.is_empty() { return "Nobody has joined yet." }
  if reader is some(name) and state.points(name) is some(points) {
    lines.push("You have {in_points(points)}.")
  }

  lines.join("\n")
}
