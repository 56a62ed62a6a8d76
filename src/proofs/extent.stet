// Why the columns of a group that's in one piece form one arc.
part of extent

// Going clockwise, and over the top if need be.
spec fn is_between(column: Int, first: Int, last: Int) -> Bool {
  if first <= last { first <= column <= last } else { column >= first or column <= last }
}

proof fn columns_form_an_arc(group: [Place], count: Size, first: Int, last: Int, column: Int) {
  require is_one_piece(group, count), every place in group { 0 <= place.column < count }
  require 0 <= column < count
  require has_column(group, first), not has_column(group, previous(first, count))
  require has_column(group, last), not has_column(group, next(last, count))
  claim has_column(group, column) == is_between(column, first, last)

  (before, after) = (previous(first, count), next(last, count))
  stays_on_one_side(group, count, min(before, after), max(before, after))
  if not has_column(group, column) {
    stays_on_one_side(group, count, min(before, column), max(before, column))
  }
}

// Two empty columns cut the pipe into two strips, and one piece can't be in both.
proof fn stays_on_one_side(group: [Place], count: Int, low: Int, high: Int) {
  require is_one_piece(group, count), every place in group { 0 <= place.column < count }
  require 0 <= low <= high < count, not has_column(group, low), not has_column(group, high)
  claim every place in group {
    (low < place.column < high) == (low < group[0].column < high)
  }

  if group.size > 1 { stays_on_one_side(group[..group.size - 1], count, low, high) }
}

// If the columns have no first one, or no last one, they go all the way around.
proof fn endless_is_a_ring(columns: Set<Int>, count: Size, member: Int) {
  require 0 <= member < count, columns.has(member), is_endless(columns, count)
  claim every column in 0..count { columns.has(column) } by {
    reaches(columns, count, member, column)
  }
}

spec fn is_endless(columns: Set<Int>, count: Size) -> Bool {
  (every column in 0..count {
    if columns.has(column) { columns.has(previous(column, count)) }
  })
    or every column in 0..count {
      if columns.has(column) { columns.has(next(column, count)) }
    }
}

proof fn reaches(columns: Set<Int>, count: Size, from: Int, to: Int) {
  require 0 <= from < count, 0 <= to < count, columns.has(from), is_endless(columns, count)
  claim columns.has(to)

  is_clockwise = every column in 0..count {
    if columns.has(column) { columns.has(next(column, count)) }
  }

  steps = if is_clockwise { to - from } else { from - to }

  decreases if steps < 0 { steps + count } else { steps }

  if from != to {
    reaches(
      columns,
      count,
      if is_clockwise { next(from, count) } else { previous(from, count) },
      to,
    )
  }
}
