// Gates only compare numbers, so all that matters about a row is how its numbers are arranged.
import ./tubes { Link, Row, Tube, tube_count }

// A digit for each tube, which is its number's place in the sorted row. So `20 10 30 40 50 99` is
// 213456. Equal numbers count from left to right.
pub type Arrangement = distinct Int

pub type Points = Int where 0 <= it

// The numbers 1 to 6, in each of their 720 arrangements.
pub const all_rows: List<Row> = shuffles([1, 2, 3, 4, 5, 6], 0)

// Returns every way to reorder the numbers from position `from` on.
fn shuffles(row: Row, from: Int) -> List<Row> {
  if from == tube_count { return [row] }
  var rows = List<Row>()
  for other in from..tube_count {
    var next = copy row
    next.swap(from, other)
    rows.append(shuffles(next, from + 1))
  }

  rows
}

pub fn of(row: Row) -> Arrangement {
  var digits = 0
  for tube in 0..tube_count { digits = 10 * digits + place(row, tube) }
  Arrangement(digits)
}

fn place(row: Row, tube: Tube) -> Int {
  claim 1 <= result <= tube_count

  row.count(other => other < row[tube]) + row[..=tube].count(other => other == row[tube])
}

// Nobody can pass a known failure off as new by changing its numbers and keeping their order.
pub proof fn renumbering_changes_nothing(a: Row, b: Row) {
  require every i in 0..tube_count {
    every j in 0..tube_count { (a[i] < a[j]) == (b[i] < b[j]) }
  }

  claim of(a) == of(b)
}

// And a new failure is never refused as a known one whose numbers are in another order.
pub proof fn one_arrangement_is_one_order(a: Row, b: Row) {
  require of(a) == of(b)

  claim every j in 0..tube_count {
    every i in 0..j { (a[i] <= a[j]) == (b[i] <= b[j]) }
  }

  places_keep_order(a)
  places_keep_order(b)
}

proof fn places_keep_order(row: Row) {
  claim every j in 0..tube_count {
    every i in 0..j { (row[i] <= row[j]) == (place(row, i) < place(row, j)) }
  } by {
    pair_keeps_order(row, i, j)
  }
}

proof fn pair_keeps_order(row: Row, left: Tube, right: Tube) {
  require left < right

  claim (row[left] <= row[right]) == (place(row, left) < place(row, right))
      and place(row, left) != place(row, right) by {
    cases left
    cases right
  }
}

// The row that has the same arrangement, and the numbers 1 to 6.
pub fn without_ties(row: Row) -> Row {
  claim every tube in 0..tube_count { result[tube] == place(row, tube) }
  claim of(result) == of(row) by { places_are_their_own(row, result) }

  var places: Row = [0; tube_count]
  for tube in 0..tube_count { places[tube] = place(row, tube) }
  places
}

proof fn places_are_their_own(row: Row, places: Row) {
  require every tube in 0..tube_count { places[tube] == place(row, tube) }

  claim every tube in 0..tube_count { place(places, tube) == place(row, tube) } by { cases tube }

  prove every j in 0..tube_count {
    every i in 0..j {
      (row[i] <= row[j]) == (places[i] < places[j]) and places[i] != places[j]
    }
  } by {
    pair_keeps_order(row, i, j)
  }
}

// Whether these gates sort every row that's arranged as this one is. Equal numbers can hide a
// mistake, so it isn't enough to try the row itself.
pub fn sorts_all_like(links: [Link], row: Row) -> Bool {
  claim every other: Row {
    if tubes.are_apart(links) and result and of(other) == of(row) { tubes.sorts(links, other) }
  } by {
    ties_only_help(links, other)
  }

  tubes.sorts(links, without_ties(row))
}

// If a larger number surfaced left of a smaller one, then so would their places.
proof fn ties_only_help(links: [Link], row: Row) {
  require tubes.are_apart(links), tubes.surfaces_in_order(links, without_ties(row))

  claim tubes.surfaces_in_order(links, row)

  spec top = tubes.top_height + 1
  prove every tube in 1..tube_count {
    tubes.number_at(top, tube - 1, links, row) <= tubes.number_at(top, tube, links, row)
  } by {
    spec limit = tubes.number_at(top, tube, links, row)
    spec count = row.count(number => number <= limit)
    tubes.small_numbers_go_alike(top, tube, links, row, limit, without_ties(row), count)
    tubes.small_numbers_go_alike(top, tube - 1, links, row, limit, without_ties(row), count)
  }
}

// How many of the 720 arrangements these gates get wrong.
pub fn count_wrong(links: [Link]) -> Size { all_rows.count(row => not tubes.sorts(links, row)) }

// A failure is worth more the harder it is to find, so there's little to gain from a wrecked
// fountain.
pub table worth(wrong_count: Size) -> Points {
  0..=36    => 10
  37..=120  => 5
  121..=360 => 2
  else      => 1
}

expect of([20, 10, 30, 40, 50, 99]) == Arrangement(213456)
expect of([7, 7, 0, 7, 0, 0]) == Arrangement(451623)
expect all_rows.size == 720 and Set.of(all_rows.map(row => of(row))).size == 720
expect count_wrong([]) == 719
expect [1, 36, 37, 120, 121, 360, 361, 719].map(count => worth(count)) == [10, 10, 5, 5, 2, 2, 1, 1]

test "gates that sort an arrangement sort every row that has it" (links: List<Link>, row: Row) {
  example = all_rows.first_where(other => of(other) == of(row)) else panic("no such arrangement")
  if tubes.sorts(links, example) { expect tubes.sorts(links, row) }
}
