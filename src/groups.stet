// Groups touching cells on a grid whose last column is next to its first.

pub data Place { row: Int, column: Int }

// Some of a grid's cells.
pub data Mask { columns: Size, rows: List<List<Bool>> } where rows.all(row => row.size == columns)

pub fn Mask.has(self, place: Place) -> Bool {
  0 <= place.row < @rows.size and 0 <= place.column < @columns and @rows[place.row][place.column]
}

fn Mask.remove(edit self, place: Place) {
  require @has(place)
  claim @columns == old @columns and @rows.size == old @rows.size
  claim every other: Place { @has(other) == ((old self).has(other) and other != place) }

  @rows[place.row][place.column] = false
}

// Cells touch at a side or at a corner.
pub spec fn touches(a: Place, b: Place, columns: Int) -> Bool {
  apart = max(a.column - b.column, b.column - a.column)
  -1 <= a.row - b.row <= 1 and (apart <= 1 or apart == columns - 1)
}

// The three by three cells around a place. At an end of the pipe, some are off the grid.
pub fn surroundings(place: Place, columns: Size) -> [Place; 9] {
  require 0 <= place.column < columns
  claim every other: Place {
    result.has(other) == (0 <= other.column < columns and touches(place, other, columns))
  }

  Place { row, column } = place
  left = if column == 0 { columns - 1 } else { column - 1 }
  right = if column == columns - 1 { 0 } else { column + 1 }
  [
    Place { row: row - 1, column: left },
    Place { row: row - 1, column },
    Place { row: row - 1, column: right },
    Place { row, column: left },
    place,
    Place { row, column: right },
    Place { row: row + 1, column: left },
    Place { row: row + 1, column },
    Place { row: row + 1, column: right },
  ]
}

// The group is all in one piece, and lists no cell twice.
pub spec fn is_one_piece(group: [Place], columns: Int) -> Bool {
  group.size > 0 and every i in 1..group.size {
    not group[..i].has(group[i]) and any j in 0..i { touches(group[j], group[i], columns) }
  }
}

// The group has only cells of the mask, and has every one that touches it.
pub spec fn is_whole(group: [Place], mask: Mask) -> Bool {
  every member in group {
    mask.has(member) and every other: Place {
      if mask.has(other) and touches(member, other, mask.columns) { group.has(other) }
    }
  }
}

// Returns the groups in the order of their first cells, row by row.
pub fn find(mask: Mask) -> List<List<Place>> {
  claim every group in result { is_one_piece(group, mask.columns) and is_whole(group, mask) }
  claim every place: Place {
    result.count(group => group.has(place)) == if mask.has(place) { 1 } else { 0 }
  }

  var groups = List<List<Place>>(), left = copy mask
  for row in 0..mask.rows.size {
    invariant is_split(mask, groups, left)

    for column in 0..mask.columns {
      invariant is_split(mask, groups, left)
      invariant every place: Place {
        if left.has(place) {
          place.row > row or (place.row == row and place.column >= column)
        }
      }

      start = Place { row, column }
      if left.has(start) { groups.push(take_group(edit left, start)) }
    }
  }

  groups
}

// Each cell of the mask is either in one finished group, or among those that are left.
spec fn is_split(mask: Mask, groups: [List<Place>], left: Mask) -> Bool {
  left.columns == mask.columns
    and (every group in groups { is_one_piece(group, mask.columns) and is_whole(group, mask) })
    and (every place: Place {
      if left.has(place) { mask.has(place) }
    })
    and (every place: Place {
      groups.count(group => group.has(place))
        == if mask.has(place) and not left.has(place) { 1 } else { 0 }
    })
    and every a: Place {
      every b: Place {
        if left.has(a) and mask.has(b) and touches(a, b, mask.columns) { left.has(b) }
      }
    }
}

// Moves the cells that are connected to `start` out of the mask.
fn take_group(edit mask: Mask, start: Place) -> List<Place> {
  require mask.has(start)
  claim result.has(start) and is_one_piece(result, mask.columns) and is_whole(result, old mask)
  claim is_moved(result, old mask, mask)

  var group: List<Place> = [start], next = 0
  mask.remove(start)
  while next < group.size {
    invariant 0 <= next <= group.size and group.has(start)
    invariant is_one_piece(group, mask.columns) and is_moved(group, old mask, mask)
    invariant every i in 0..next {
      every other: Place {
        if touches(group[i], other, mask.columns) { not mask.has(other) }
      }
    }

    take_neighbors(edit mask, edit group, next)
    next += 1
  }

  group
}

fn take_neighbors(edit mask: Mask, edit group: List<Place>, at: Size) {
  require at < group.size, 0 <= group[at].column < mask.columns
  proved require is_one_piece(group, mask.columns), every member in group { not mask.has(member) }
  claim is_one_piece(group, mask.columns) and (old group).is_prefix_of(group)
  claim mask.columns == old mask.columns
  claim every place: Place {
    group.has(place)
      == ((old group).has(place)
        or ((old mask).has(place) and touches(group[at], place, mask.columns)))
  }

  claim every place: Place {
    mask.has(place) == ((old mask).has(place) and not touches(group[at], place, mask.columns))
  }

  neighbors = surroundings(group[at], mask.columns)
  for done, neighbor in neighbors {
    invariant every place: Place {
      group.has(place)
        == ((old group).has(place) or ((old mask).has(place) and neighbors[..done].has(place)))
    }

    invariant every place: Place {
      mask.has(place) == ((old mask).has(place) and not neighbors[..done].has(place))
    }

    if mask.has(neighbor) {
      mask.remove(neighbor)
      group.push(neighbor)
    }
  }
}

// The group's cells, and no others, have left the mask.
spec fn is_moved(group: [Place], earlier: Mask, mask: Mask) -> Bool {
  mask.columns == earlier.columns
    and (every member in group { earlier.has(member) })
    and every place: Place {
      mask.has(place) == (earlier.has(place) and not group.has(place))
    }
}
