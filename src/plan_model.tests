// A slow model of a plan, which follows the rules' words a square millimeter at a time. It uses the
// program's types, but none of its functions.
import ./due { Tally }
import ./findings { Patch }
import ./model { Square, Wall }
import ./request { Request }

// A square that's due. `patches` are the positions of the open ones that it's near.
pub data Due { square: Square, patches: List<Int>, lost_by: Int? }

// `due` has one ring after another.
pub data Verdicts { due: List<Due>, tally: Tally }

pub fn verdicts(wall: Wall, limit: Int, request: Request) -> Verdicts {
  (patches, scope, squares) = (wall.patches(limit), request.scope, wall.squares())
  small = Set.of(
    wall
      .groups(square => wall.lost(square) is not none)
      .filter(area => area.size <= request.tolerance)
      .flat_map(area => area)
  )

  first = min(scope.along.from, squares[0].along - request.margin)
  last = max(scope.along.to, squares[squares.size - 1].along + request.margin)
  var due = List<Due>(), tally = Tally { confirmed: 0, due: 0, tolerated: 0 }
  for along in first..=last {
    for around in 0..wall.circumference {
      square = Square { along, around }
      is_in_scope = scope.along.from <= along < scope.along.to
        and (around - scope.around_from).floor_mod(wall.circumference) < scope.width
      near = List
        .filled_by(patches.size, at => Int(at))
        .filter(
          at => patches[at].may_be_larger and is_near(wall, square, patches[at], request.margin)
        )
      if wall.thickness(square) is not none and wall.lost(square) is none {
        if is_in_scope { tally.confirmed += 1 }
      } else if near.size > 0 or (is_in_scope and not small.has(square)) {
        due.push(Due { square, patches: near, lost_by: wall.lost(square)?.scan })
        if is_in_scope { tally.due += 1 }
      } else if is_in_scope {
        tally.tolerated += 1
      }
    }
  }

  Verdicts { due, tally }
}

fn is_near(wall: Wall, square: Square, patch: Patch, margin: Int) -> Bool {
  box = patch.extent
  if not (box.along.from - margin <= square.along < box.along.to + margin) { return false }
  for around in box.around_from - margin..box.around_from + box.width + margin {
    if around.floor_mod(wall.circumference) == square.around { return true }
  }

  false
}
