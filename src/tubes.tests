fn link(height: Height, left: Tube, right: Tube) -> Link { Link { height, left, right } }

test "a gate sends the smaller number left, and leaves the other tubes alone" {
  gate = link(each(1, 8), 1, 4)
  expect rise([gate], [9, 7, 0, 0, 3, 1]) == [9, 3, 0, 0, 7, 1]
  expect rise([gate], [9, 3, 0, 0, 7, 1]) == [9, 3, 0, 0, 7, 1]
}

test "a row meets the lower gate first, whichever was built first" {
  low = link(1, 0, 1)
  high = link(2, 1, 2)
  links = each([low, high], [high, low])
  expect rise_to(2, links, [3, 2, 1, 4, 5, 6]) == [2, 3, 1, 4, 5, 6]
  expect rise(links, [3, 2, 1, 4, 5, 6]) == [2, 1, 3, 4, 5, 6]
}

test "a gate swaps by the numbers that reach it, and not for a tie" {
  links = [link(1, 0, 1), link(2, 0, 1)]
  expect swaps(links[0], links, [2, 1, 3, 4, 5, 6])
  expect not swaps(links[1], links, [2, 1, 3, 4, 5, 6])
  expect not swaps(links[0], links, [2, 2, 3, 4, 5, 6])
}

test "six rounds of neighboring gates sort any row" (row: Row) {
  var links = List<Link>()
  for height in 1..=6 {
    for left in height % 2..5 by 2 { links.push(link(height, left, left + 1)) }
  }

  expect rise(links, row)[..] == row.sorted()
  expect sorts(links, row)
}

expect is_in_order([0, 5, 5, 5, 98, 99])
expect not is_in_order([1, 2, 3, 4, 6, 5])
