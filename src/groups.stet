// Groups a grid's touching cells.
import ./grid { Grid, Place }

// Some of a grid's cells.
pub data Mask { rows: List<List<Bool>> }

pub fn Mask.has(self, place: Place) -> Bool {
  0 <= place.row < @rows.size
    and 0 <= place.column < @rows[place.row].size
    and @rows[place.row][place.column]
}

fn Mask.remove(edit self, place: Place) {
  require @has(place)
  claim every other: Place { @has(other) == ((old self).has(other) and other != place) }

  @rows[place.row][place.column] = false
}

pub fn Mask.add_all(edit self, places: [Place]) {
  claim every place: Place { @has(place) == ((old self).has(place) or places.has(place)) }

  for place in places { @rows[place.row][place.column] = true }
}

pub spec fn Mask.is_on(self, grid: Grid) -> Bool {
  every place: Place {
    if @has(place) { grid.has(place) }
  }
}

// The group is all in one piece, and lists no cell twice.
pub spec fn is_one_piece(grid: Grid, group: [Place]) -> Bool {
  group.size > 0 and every i in 1..group.size {
    not group[..i].has(group[i]) and any j in 0..i { grid.touches(group[j], group[i]) }
  }
}

// The group has only cells of the mask, and has every one that touches it.
pub spec fn is_whole(grid: Grid, group: [Place], mask: Mask) -> Bool {
  every member in group {
    mask.has(member) and every other: Place {
      if mask.has(other) and grid.touches(member, other) { group.has(other) }
    }
  }
}

// Returns the groups in the order of their first cells, row by row.
pub fn find(grid: Grid, mask: Mask) -> List<List<Place>> {
  proved require mask.is_on(grid)
  claim every group in result { is_one_piece(grid, group) and is_whole(grid, group, mask) }
  claim every place: Place {
    result.count(group => group.has(place)) == if mask.has(place) { 1 } else { 0 }
  }

  var groups = List<List<Place>>(), left = copy mask
  for row in 0..mask.rows.size {
    invariant is_split(grid, mask, groups, left)

    for column in 0..mask.rows[row].size {
      invariant is_split(grid, mask, groups, left)
      invariant every place: Place {
        if left.has(place) {
          place.row > row or (place.row == row and place.column >= column)
        }
      }

      start = Place { row, column }
      if left.has(start) { groups.push(take_group(grid, edit left, start)) }
    }
  }

  groups
}

// Each cell of the mask is either in one finished group, or among those that are left.
spec fn is_split(grid: Grid, mask: Mask, groups: [List<Place>], left: Mask) -> Bool {
  (every group in groups { is_one_piece(grid, group) and is_whole(grid, group, mask) })
    and (every place: Place {
      if left.has(place) { mask.has(place) }
    })
    and (every place: Place {
      groups.count(group => group.has(place))
        == if mask.has(place) and not left.has(place) { 1 } else { 0 }
    })
    and every a: Place {
      every b: Place {
        if left.has(a) and mask.has(b) and grid.touches(a, b) { left.has(b) }
      }
    }
}

// Moves the cells that are connected to `start` out of the mask.
fn take_group(grid: Grid, edit mask: Mask, start: Place) -> List<Place> {
  require mask.has(start)
  proved require mask.is_on(grid)
  claim result.has(start) and is_one_piece(grid, result) and is_whole(grid, result, old mask)
  claim is_moved(result, old mask, mask)

  var group: List<Place> = [start], next = 0
  mask.remove(start)
  while next < group.size {
    invariant is_one_piece(grid, group) and is_moved(group, old mask, mask)

    // The cells before `next` have no neighbors left to take.
    invariant every i in 0..next {
      every other: Place {
        if grid.touches(group[i], other) { not mask.has(other) }
      }
    }

    take_neighbors(grid, edit mask, edit group, next)
    next += 1
  }

  group
}

fn take_neighbors(grid: Grid, edit mask: Mask, edit group: List<Place>, at: Size) {
  require at < group.size
  proved require grid.has(group[at])
  proved require is_one_piece(grid, group), every member in group { not mask.has(member) }
  claim is_one_piece(grid, group) and (old group).is_prefix_of(group)
  claim every place: Place {
    group.has(place)
      == ((old group).has(place) or ((old mask).has(place) and grid.touches(group[at], place)))
  }

  claim every place: Place {
    mask.has(place) == ((old mask).has(place) and not grid.touches(group[at], place))
  }

  neighbors = grid.surroundings(group[at])
  for done, neighbor in neighbors {
    invariant every place: Place {
      group.has(place)
        == ((old group).has(place) or ((old mask).has(place) and neighbors[..done].has(place)))
    }

    invariant every place: Place {
      mask.has(place) == ((old mask).has(place) and not neighbors[..done].has(place))
    }

    if mask.has(neighbor) {
      mask.remove(neighbor)
      group.push(neighbor)
    }
  }
}

// The group's cells, and no others, have left the mask.
spec fn is_moved(group: [Place], earlier: Mask, mask: Mask) -> Bool {
  (every member in group { earlier.has(member) }) and every place: Place {
    mask.has(place) == (earlier.has(place) and not group.has(place))
  }
}
