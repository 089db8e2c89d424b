// Draws the fountain in plain text, with the surface at the top.
import ./gates { Gate, Gates }
import ./tubes { Link, Row, Tube }

const margin = 8
const tube_width = 4

pub fn letter(tube: Tube) -> Char { Char(u8('A' + tube)) }

// Names a gate as a command does, as in "3 A D".
pub fn gate_name(link: Link) -> Text { "{link.height} {letter(link.left)} {letter(link.right)}" }

// One line of a picture: a label, a cell for each tube, and a remark.
fn line(label: Str, cell: fn(Tube) -> Text, remark: Str = "") -> Text {
  var text = "{label} ".pad_start(margin)
  for tube in 0..tubes.tube_count { text.add(cell(tube).pad_end(tube_width)) }
  "{text}  {remark}".trim_end()
}

fn heading() -> Text { line("", tube => "  {letter(tube)}") }

// Gates at the same height may cross, so each has a line to itself.
pub fn of_gates(in_place: Gates) -> Text {
  var lines: List<Text> = [heading(), line("surface", _ => "~~~~")]
  for height in reverse 1..=tubes.top_height {
    here = in_place.all.filter(gate => gate.link.height == height).sorted_by(gate => gate.link.left)
    if here.is_empty() { lines.push(line("{height}", _ => "  |")) }
    for index, gate in here {
      label = if index == 0 { "{height}" } else { "" }
      lines.push(line(label, tube => gate_cell(gate, tube), gate_remark(gate)))
    }
  }

  lines.join("\n")
}

fn gate_cell(gate: Gate, tube: Tube) -> Text {
  Link { left, right, .. } = gate.link
  if tube == left { return "  o=" }
  if tube == right { return "==o" }
  if left < tube < right { "====" } else { "  |" }
}

fn gate_remark(gate: Gate) -> Text {
  warning = if gate.is_idle() { "  << IDLE" } else { "" }
  owner = if gate.builder is some(name) { "  by {name}" } else { "" }
  life = gate.swaps_left.with_noun("swap", "swaps").pad_start(8)
  "{gate_name(gate.link)}  {life} left{owner}{warning}"
}

// Draws a row as it leaves each height that has gates. The numbers that have just been swapped are
// in brackets.
pub fn of_ascent(links: [Link], released: Row) -> Text {
  surfaced = tubes.rise(links, released)
  var lines: List<Text> = [
    heading(),
    line("surface", tube => bubble(surfaced[tube]), ending(surfaced)),
  ]
  for height in reverse 1..=tubes.top_height {
    here = links.filter(link => link.height == height).sorted_by(link => link.left)
    if here.is_empty() { continue }
    row = tubes.rise_to(height + 1, links, released)
    swapping = here.filter(link => tubes.swaps(link, links, released))
    remark = swapping.map(link => "{letter(link.left)}<>{letter(link.right)}").join(" ")
    lines.push(
      line(
        "{height}",
        tube => bubble(row[tube], is_marked: swapping.any(link => link.touches(tube))),
        remark,
      )
    )
  }

  lines.push(line("release", tube => bubble(released[tube])))
  lines.join("\n")
}

pub fn ending(surfaced: Row) -> Str {
  if tubes.is_in_order(surfaced) { "in order" } else { "OUT OF ORDER" }
}

fn bubble(number: tubes.Bubble, is_marked: Bool = false) -> Text {
  digits = "{number}".pad_start(2)
  if is_marked { "({digits})" } else { " {digits}" }
}
