import ./helpers { drawn }

// Labels the groups of #s with a, b, c and so on.
fn labeled(rows: [Str]) -> List<Text> {
  line = "9".repeat(rows[0].size)
  wall = drawn(rows.map(_ => line[..]), circumference: 10 * rows[0].size)
  mask = Mask { rows: rows.map(row => row.bytes.map(mark => mark == '#')) }
  var labels = rows.map(row => copy row.bytes)
  for at, group in find(Grid([wall], wall.circumference), mask) {
    for place in group { labels[place.row][place.column] = 'a' + u8(at) }
  }

  labels.map(row => row.utf8_lossy())
}

test "cells touch at sides and corners" {
  expect labeled(["#.#.#.", ".#..#.", "......", "##...."])
    == ["a.a.b.", ".a..b.", "......", "cc...."]
}

test "a group that crosses the top is counted once" {
  expect labeled(["#...#"]) == ["a...a"]
  expect labeled(["#....", "....#"]) == ["a....", "....a"]
  expect labeled(["....#", "#...."]) == ["....a", "a...."]
}

test "the pipe's two ends don't touch" {
  expect labeled(["#..", "...", "#.."]) == ["a..", "...", "b.."]
}

test "cells are grouped on a grid that's only one or two columns around" {
  expect labeled(["#", "#", ".", "#"]) == ["a", "a", ".", "b"]
  expect labeled(["#.", ".#"]) == ["a.", ".a"]
}
