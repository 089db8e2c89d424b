// Decides which events a connection is told of, and words them. Each line begins with a star, so
// that it can be told from a reply.
import ./arrangements
import ./fountain { Fixes, Judgment }
import ./news { Event, News }
import ./pictures { gate_name }
import ./plans { Step }
import ./players { Name }
import ./reports { in_failures, in_points, numbers }
import ./tubes { Link, Row }

pub const resting = "* The fountain is resting. Send any command to wake it.\n"

// Everyone hears of finds and of changes to the gates. A watcher also sees each row rise.
pub data Audience { player: Name?, is_watching: Bool }

pub fn between(latest: News, seen: Int, end: Int, audience: Audience) -> Text {
  events = latest.between(seen, end)
  missed = end - seen - events.size
  var text = ""
  if missed > 0 {
    text.add("* You fell behind, and missed {missed.with_noun("event", "events")}.\n")
  }

  for event in events {
    if is_own_move(event, audience.player) { continue }
    bulletin = describe(event, audience.is_watching) else continue
    for line in bulletin.lines() { text.add("* {line}\n") }
  }

  text
}

// A player has already had the reply to their own move.
fn is_own_move(event: Event, player: Name?) -> Bool {
  match event {
    :joined(name) | :renewed(name, _) | :challenged(name, _, _) => name == player
    :built(name, _, _) | :removed(name, _, _) | :committed(name, _, _) => name == player
    :rose(_, _) | :returned(_, _) | :went_idle(_) | :wore_out(_) | :fixed_by_wear(_) => false
  }
}

fn describe(event: Event, is_watching: Bool) -> Text? {
  match event {
    :joined(name) => "{name} joined."
    :built(builder, link, fixes) => rebuilding(builder, [:build(link)], fixes)
    :removed(builder, link, fixes) => rebuilding(builder, [:remove(link)], fixes)
    :renewed(player, link) => "{player} renewed {gate_name(link)}."
    :committed(builder, steps, fixes) => rebuilding(builder, steps, fixes)
    :challenged(challenger, row, judgment) => challenge(challenger, row, judgment, is_watching)
    :rose(_, _) | :returned(_, _) if not is_watching => none
    :rose(row, links) => "A row rises: {course(links, row)}"
    :returned(row, links) =>
      "Failure {arrangements.of(row)} returns:\n{pictures.of_ascent(links, row)}"
    :went_idle(link) => "Gate {gate_name(link)} is idle, so anyone may remove it."
    :wore_out(link) => "Gate {gate_name(link)} wore out!"
    :fixed_by_wear(count) => "That happened to fix {in_failures(count)}."
  }
}

fn rebuilding(builder: Name, steps: [Step], fixes: Fixes) -> Text {
  changes = steps.map(step => match step {
    :build(link) => "built {gate_name(link)}"
    :remove(link) => "removed {gate_name(link)}"
  })

  "{builder} {changes.join(", ")}{fixing(fixes)}."
}

fn fixing(fixes: Fixes) -> Text {
  if fixes.count == 0 { return "" }
  ", and fixed {in_failures(fixes.count)} for {in_points(fixes.points)}"
}

fn challenge(challenger: Name, row: Row, judgment: Judgment, is_watching: Bool) -> Text? {
  reward = match judgment.verdict {
    :in_order | :known(_) if not is_watching => return none
    :in_order | :known(_) => return "{challenger} releases {course(judgment.links, row)}"
    :found(points) => "for {in_points(points)}"
    :found_again => "again"
  }

  headline = "{challenger} found failure {arrangements.of(row)} {reward}."
  if is_watching { "{headline}\n{pictures.of_ascent(judgment.links, row)}" } else { headline }
}

fn course(links: [Link], row: Row) -> Text {
  surfaced = tubes.rise(links, row)
  "{numbers(row)} -> {numbers(surfaced)}  {pictures.ending(surfaced)}"
}

test "a connection that has fallen behind is told what it missed" {
  var latest = News()
  for _ in 0..203 {
    latest.tell(:wore_out(Link { height: 3, left: 0, right: 3 }))
  }

  visitor = Audience { player: none, is_watching: false }
  wore_out = "* Gate 3 A D wore out!\n"
  missed = "* You fell behind, and missed 2 events.\n"
  expect between(latest, 1, 203, visitor) == "{missed}{wore_out.repeat(200)}"

  // Ahead of a reply, it's only told of what came before that move.
  expect between(latest, 1, 5, visitor) == "{missed}{wore_out.repeat(2)}"
  expect between(latest, 0, 2, visitor) == missed
}

expect describe(:fixed_by_wear(2), is_watching: false) == "That happened to fix 2 failures."
