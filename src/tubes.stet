// How a row of numbers rises through the tubes, given where the gates are.

pub const tube_count = 6
pub const top_height = 8
pub const max_bubble = 99

pub type Tube = Int where 0 <= it < tube_count     // Counted from the left.
pub type Height = Int where 1 <= it <= top_height  // Counted from the bottom.
pub type Bubble = Int where 0 <= it <= max_bubble
pub type Row = [Bubble; tube_count]

// The two tubes that a gate connects, and how high up it is.
pub data Link { height: Height, left: Tube, right: Tube } where left < right

pub fn Link.touches(self, tube: Tube) -> Bool { tube == @left or tube == @right }

pub fn is_in_order(row: Row) -> Bool {
  claim result == every i in 1..tube_count { row[i - 1] <= row[i] }

  row.is_sorted()
}

// No tube belongs to two of these gates at the same height.
pub spec fn are_apart(links: [Link]) -> Bool {
  every i in 0..links.size {
    every j in 0..i {
      links[i].height != links[j].height
        or (links[i].left != links[j].left
          and links[i].left != links[j].right
          and links[i].right != links[j].left
          and links[i].right != links[j].right)
    }
  }
}

// The number that arrives at `level` in this tube. It's the one from just below, unless there's a
// gate there, which gives its left tube the smaller of its two numbers and its right the larger.
pub spec fn number_at(level: Int, tube: Tube, links: [Link], released: Row) -> Int {
  if level <= 1 { return released[tube] }
  below = level - 1
  gate = links.first_where(link => link.height == below and link.touches(tube))
    else return number_at(below, tube, links, released)
  left = number_at(below, gate.left, links, released)
  right = number_at(below, gate.right, links, released)
  if tube == gate.left { min(left, right) } else { max(left, right) }
}

// Every number reaches the surface no larger than the one on its right.
pub spec fn surfaces_in_order(links: [Link], released: Row) -> Bool {
  every tube in 1..tube_count {
    number_at(top_height + 1, tube - 1, links, released)
      <= number_at(top_height + 1, tube, links, released)
  }
}

// The number that leaves this gate isn't the one that came to it.
pub spec fn changes_at(link: Link, links: [Link], released: Row) -> Bool {
  number_at(link.height + 1, link.left, links, released)
    != number_at(link.height, link.left, links, released)
}

// If two rows are released with their small numbers in the same tubes, they have them in the same
// tubes at every level. A number is small if it's within its own row's limit.
pub proof fn small_numbers_go_alike(
  level: Int,
  tube: Tube,
  links: [Link],
  a: Row,
  a_limit: Int,
  b: Row,
  b_limit: Int,
) {
  require every i in 0..tube_count { (a[i] <= a_limit) == (b[i] <= b_limit) }

  claim (number_at(level, tube, links, a) <= a_limit)
    == (number_at(level, tube, links, b) <= b_limit)

  if level > 1 {
    prove every i in 0..tube_count {
      (number_at(level - 1, i, links, a) <= a_limit)
        == (number_at(level - 1, i, links, b) <= b_limit)
    } by {
      small_numbers_go_alike(level - 1, i, links, a, a_limit, b, b_limit)
    }
  }
}

// Sends the smaller of a gate's two numbers left.
fn pass(edit row: Row, link: Link) {
  claim row[link.left] == min(old row[link.left], old row[link.right])
  claim row[link.right] == max(old row[link.left], old row[link.right])
  claim every tube in 0..tube_count {
    if tube != link.left and tube != link.right { row[tube] == old row[tube] }
  }

  claim is_permutation(row, old row)

  if row[link.left] > row[link.right] { row.swap(link.left, link.right) }
}

// Returns the row as it arrives at `level`, having passed every gate that's lower.
pub fn rise_to(level: Int, links: [Link], released: Row) -> Row {
  claim is_permutation(result, released)
  claim if are_apart(links) {
    every tube in 0..tube_count { result[tube] == number_at(level, tube, links, released) }
  }

  var row = released
  for height in 1..level {
    invariant if are_apart(links) {
      every tube in 0..tube_count { row[tube] == number_at(height, tube, links, released) }
    }

    for done, link in links {
      invariant if are_apart(links) {
        every tube in 0..tube_count {
          if any i in 0..done { links[i].height == height and links[i].touches(tube) } {
            row[tube] == number_at(height + 1, tube, links, released)
          } else {
            row[tube] == number_at(height, tube, links, released)
          }
        }
      }

      if link.height == height { pass(edit row, link) }
    }
  }

  row
}

// Returns the row as it reaches the surface.
pub fn rise(links: [Link], released: Row) -> Row {
  // Every row leaves with exactly the numbers it started with.
  claim is_permutation(result, released)

  // It meets every gate, from the bottom up.
  claim if are_apart(links) {
    every tube in 0..tube_count {
      result[tube] == number_at(top_height + 1, tube, links, released)
    }
  }

  rise_to(top_height + 1, links, released)
}

pub fn sorts(links: [Link], released: Row) -> Bool {
  claim if are_apart(links) { result == surfaces_in_order(links, released) }

  is_in_order(rise(links, released))
}

// Returns whether the gate at `link` swaps its two numbers when this row is released.
pub fn swaps(link: Link, links: [Link], released: Row) -> Bool {
  claim if are_apart(links) and links.has(link) { result == changes_at(link, links, released) }

  arriving = rise_to(link.height, links, released)
  arriving[link.left] > arriving[link.right]
}
