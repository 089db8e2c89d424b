// The gates that are in place. Only this module can change them.
import server/store
import ./players { Name }
import ./refusal { Refusal }
import ./tubes { Link, Row }

pub const swaps_per_gate = 50
pub const rows_until_idle = 20
const max_swaps_to_renew = 10

pub type SwapsLeft = Int where 1 <= it <= swaps_per_gate

pub data Gate {
  link: Link,

  // Whoever built it, or last took it over by renewing it. A starting gate has none until then.
  builder: Name?,

  swaps_left: SwapsLeft = swaps_per_gate,

  // The random rows since it was built, or since its last swap or renewal.
  rows_since_swap: Int = 0,
}

pub fn Gate.is_idle(self) -> Bool {
  claim result == (@rows_since_swap >= 20)

  @rows_since_swap >= rows_until_idle
}

// Players choose the rows of challenges, and so those of failures too. If those counted toward
// idleness, anyone could make a good gate look idle and then remove it.
pub type Source = random | chosen

pub type Gates { pub readonly all: List<Gate> = [] }
  // No tube belongs to two gates at the same height.
  // allow(slow-guard): there is only room for three gates at each of the eight heights.
  claim every i in 0..@all.size {
    every j in 0..i { not share_a_tube(@all[i].link, @all[j].link) }
  }

pub Gates is store.Row

fn share_a_tube(a: Link, b: Link) -> Bool {
  claim result
    == (a.height == b.height
      and any tube in 0..tubes.tube_count { a.touches(tube) and b.touches(tube) })

  a.height == b.height and (a.touches(b.left) or a.touches(b.right))
}

pub fn Gates.new() -> Gates { Gates {} }

// A new fountain has ten of the twelve gates that would sort every row, so that builders and
// challengers both have something to do from the start.
pub fn starting_gates() -> Gates {
  var gates = Gates()
  for (height, left, right) in [
    (1, 0, 5),
    (1, 2, 4),
    (2, 1, 2),
    (2, 3, 4),
    (3, 0, 3),
    (4, 0, 1),
    (4, 2, 3),
    (4, 4, 5),
    (5, 1, 2),
    (5, 3, 4),
  ] {
    gates.build(Link { height, left, right }, none) catch _ { panic("the starting gates clash") }
  }

  gates
}

pub fn Gates.links(self) -> List<Link> {
  // A row meets just the gates that are in place, and what `tubes` claims of it applies.
  claim result.size == @all.size and every i in 0..result.size { result[i] == @all[i].link }
  claim tubes.are_apart(result)

  @all.map(gate => gate.link)
}

pub fn Gates.idle_links(self) -> List<Link> {
  @all.filter(gate => gate.is_idle()).map(gate => gate.link)
}

pub spec fn Gates.has_room_for(self, link: Link) -> Bool {
  not @all.any(gate => share_a_tube(gate.link, link))
}

pub fn Gates.build(edit self, link: Link, builder: Name?) {
  // A gate can be built exactly when both of its tubes are free at that height.
  claim succeeds == (old self).has_room_for(link)

  // It starts with fifty swaps, and as far from idle as it can be.
  spec new_gate = Gate { link, builder, swaps_left: 50, rows_since_swap: 0 }
  claim @all == if succeeds { old @all + [new_gate] } else { old @all }

  if @all.any(gate => share_a_tube(gate.link, link)) { fail Refusal.tube_taken }
  @all.push(Gate { link, builder })
}

pub fn Gates.remove(edit self, link: Link, player: Name) {
  // Nobody else can take a builder's gate out unless it's idle, and no other gate goes with it.
  claim succeeds
    == (old @all).any(gate => gate.link == link and (gate.builder == player or gate.is_idle()))
  claim every gate in old @all { @all.has(gate) == (fails or gate.link != link) }
  claim every gate in @all { (old @all).has(gate) }

  index = @all.find_where(gate => gate.link == link) else fail Refusal.no_such_gate
  if @all[index].builder != player and not @all[index].is_idle() { fail Refusal.not_yours }
  _ = @all.remove(index)
}

pub data Renewal {
  swaps_before: SwapsLeft,
  kept_by: Name?,  // The gate's builder, unless that's now the player who renewed it.
}

// Makes a worn gate as good as new.
pub fn Gates.renew(edit self, link: Link, player: Name) -> Renewal {
  index = @all.find_where(gate => gate.link == link) else fail Refusal.no_such_gate
  worn = @all[index]
  if worn.swaps_left > max_swaps_to_renew { fail Refusal.not_worn }

  // A builder keeps a gate that isn't idle, or anyone could renew it and then remove it.
  builder = if worn.is_idle() { player } else { worn.builder else player }
  @all[index] = Gate { link, builder }
  Renewal { swaps_before: worn.swaps_left, kept_by: if builder == player { none } else { builder } }
}

// Whether `now` is what's left of the gate `was` after one row. It's none if it has worn out.
spec fn is_left_by_row(was: Gate, now: Gate?, has_swapped: Bool, source: Source) -> Bool {
  gate = now else return has_swapped and was.swaps_left == 1
  if gate.link != was.link or gate.builder != was.builder { return false }

  // A gate wears by one for each swap, and a swap ends its idleness.
  if has_swapped {
    return gate.swaps_left == was.swaps_left - 1 and gate.rows_since_swap == 0
  }

  // Otherwise it doesn't wear, and only a random row brings it closer to being idle.
  gate.swaps_left == was.swaps_left
    and gate.rows_since_swap == was.rows_since_swap + (if source is :random { 1 } else { 0 })
}

// Returns the gate as a row leaves it, or none if that has worn it out.
fn Gate.after_row(self, has_swapped: Bool, source: Source) -> Gate? {
  claim is_left_by_row(self, result, has_swapped, source)

  if has_swapped {
    return Gate { ..self, swaps_left: try SwapsLeft.of(@swaps_left - 1), rows_since_swap: 0 }
  }

  match source {
    :random => Gate { ..self, rows_since_swap: @rows_since_swap + 1 }
    :chosen => self
  }
}

pub spec fn Gates.at(self, link: Link) -> Gate? { @all.first_where(gate => gate.link == link) }

// Whether these are the gates that `before` becomes when one row rises through it.
pub spec fn Gates.follow(self, before: Gates, row: Row, source: Source) -> Bool {
  links = before.all.map(gate => gate.link)
  every link: Link {
    match before.at(link) {
      some(was) => is_left_by_row(was, @at(link), tubes.changes_at(link, links, row), source)
      none => @at(link) is none
    }
  }
}

// Wears the gates that this row swaps at, and returns those that are gone. A gate finishes its
// last swap, so the row rises just as it would through new gates.
pub fn Gates.wear(edit self, row: Row, source: Source) -> List<Link> {
  claim @all == (old @all).filter_map(
    gate => gate.after_row(tubes.swaps(gate.link, (old self).links(), row), source)
  )

  claim @follow(old self, row, source)

  // No row that a player chose can leave someone's gate open to removal.
  claim if source is :chosen {
    every gate in @all {
      if gate.is_idle() { (old @all).has(gate) }
    }
  }

  // If none is gone, rows rise as they did.
  claim if result.is_empty() { @links() == (old self).links() }

  links = @links()
  @all = @all.filter_map(gate => gate.after_row(tubes.swaps(gate.link, links, row), source))
  remaining = @links()
  prove if every link in links { remaining.has(link) } { remaining == links } by {
    prove every gate in old @all { remaining.has(gate.link) }
    prove every gate in old @all {
      gate.after_row(tubes.swaps(gate.link, links, row), source) is not none
    }

    prove @all.size == (old @all).size
    prove every i in 0..@all.size { @all[i].link == (old @all)[i].link }
  }

  links.filter(link => not remaining.has(link))
}
