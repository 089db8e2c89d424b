// How a row of numbers rises through the tubes, given where the gates are.

pub const tube_count = 6
pub const top_height = 8
pub const max_bubble = 99

pub type Tube = Int where 0 <= it < tube_count     // Counted from the left.
pub type Height = Int where 1 <= it <= top_height  // Counted from the bottom.
pub type Bubble = Int where 0 <= it <= max_bubble
pub type Row = [Bubble; tube_count]

// The two tubes that a gate connects, and how high up it is.
pub data Link { height: Height, left: Tube, right: Tube } where left < right

pub fn Link.touches(self, tube: Tube) -> Bool { tube == @left or tube == @right }

pub fn is_in_order(row: Row) -> Bool {
  claim result == every i in 1..tube_count { row[i - 1] <= row[i] }

  row.is_sorted()
}

// Sends the smaller of a gate's two numbers left.
fn pass(edit row: Row, link: Link) {
  claim row[link.left] == min(old row[link.left], old row[link.right])
  claim row[link.right] == max(old row[link.left], old row[link.right])
  claim every tube in 0..tube_count {
    if tube != link.left and tube != link.right { row[tube] == old row[tube] }
  }

  claim is_permutation(row, old row)

  if row[link.left] > row[link.right] { row.swap(link.left, link.right) }
}

// Returns the row as it arrives at `level`, having passed every gate that's lower.
pub fn rise_to(level: Int, links: [Link], released: Row) -> Row {
  claim is_permutation(result, released)

  var row = released
  for height in 1..level {
    for link in links {
      if link.height == height { pass(edit row, link) }
    }
  }

  row
}

// Returns the row as it reaches the surface.
pub fn rise(links: [Link], released: Row) -> Row {
  // Every row leaves with exactly the numbers it started with.
  claim is_permutation(result, released)

  rise_to(top_height + 1, links, released)
}

pub fn sorts(links: [Link], released: Row) -> Bool { is_in_order(rise(links, released)) }

// Returns whether the gate at `link` swaps its two numbers when this row is released.
pub fn swaps(link: Link, links: [Link], released: Row) -> Bool {
  arriving = rise_to(link.height, links, released)
  arriving[link.left] > arriving[link.right]
}
