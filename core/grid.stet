// Finds the points that are near a place, without looking at all of them.

import ./plane { Point, distance }

// The points are filed in square cells that are two radii wide, so a search usually reads four.
pub type Grid {
  pub readonly points: [Point],
  pub readonly radius: F64,
  cells: Map<(Int, Int), List<Size>>,
}
  claim are_filed(@cells, @points, @points.size, @radius)

// How far a search looks, in cells. It's a little over a radius, to allow for rounding.
const cells_searched = 0.501

pub fn Grid.new(points: [Point], radius: F64) -> Grid {
  require radius > 0.0
  claim identical(result.points, points) and identical(result.radius, radius)

  var cells = Map<(Int, Int), List<Size>>()
  for index, point in points {
    invariant are_filed(cells, points, index, radius)

    place = in_cells(point, points[0], radius)
    cells.get_or_insert((cell_of(place.x), cell_of(place.y)), []).push(index)
  }

  Grid { points, radius, cells }
}

// Returns the indexes of the points within the radius of `center`, in increasing order.
pub fn Grid.near(self, center: Point) -> List<Size> {
  claim every index in result {
    index < @points.size and distance(center, @points[index]) <= @radius
  }

  claim every index in result { @finds(center, index) }
  claim every index in 0..@points.size {
    if @finds(center, index) { result.has(index) }
  }

  claim rises(result)

  var found = List<Size>()
  if @points.is_empty() { return found }

  place = in_cells(center, @points[0], @radius)
  for column in cell_of(place.x - cells_searched)..=cell_of(place.x + cells_searched) {
    invariant are_distinct(found)
    invariant every index in found {
      @finds(center, index) and home(@points, index, @radius).0 < column
    }

    invariant every index in 0..@points.size {
      if @finds(center, index) and home(@points, index, @radius).0 < column { found.has(index) }
    }

    for row in cell_of(place.y - cells_searched)..=cell_of(place.y + cells_searched) {
      invariant are_distinct(found)
      invariant every index in found {
        @finds(center, index) and home(@points, index, @radius) < (column, row)
      }

      invariant every index in 0..@points.size {
        if @finds(center, index) and home(@points, index, @radius) < (column, row) {
          found.has(index)
        }
      }

      indexes = @cells.get((column, row)) else continue
      spec before = found
      for at, index in indexes {
        invariant every each in found {
          @finds(center, each)
            and (home(@points, each, @radius) < (column, row) or indexes[..at].has(each))
        }

        invariant every each in before { found.has(each) }
        invariant every each in indexes[..at] {
          if @finds(center, each) { found.has(each) }
        }

        if distance(center, @points[index]) <= @radius { found.push(index) }
      }
    }
  }

  found.sort()
  found
}

// Cells are counted from the first point, which keeps their numbers exact far from the origin.
fn in_cells(point: Point, first: Point, radius: F64) -> Point { (point - first) / radius / 2.0 }

// Places beyond the range of Int share the outermost cells, and their distances tell them apart.
fn cell_of(coordinate: F64) -> Int { coordinate.floor().to_int_clamped() }

// The claims above are written in terms of these definitions, which are never compiled.

// Whether a point is within the radius, and in a cell that a search reads. That the first implies
// the second depends on rounding, and is only tested.
pub spec fn Grid.finds(self, center: Point, index: Int) -> Bool {
  if not (0 <= index < @points.size) { return false }
  place = in_cells(center, @points[0], @radius)
  (column, row) = home(@points, index, @radius)
  distance(center, @points[index]) <= @radius
    and cell_of(place.x - cells_searched) <= column <= cell_of(place.x + cells_searched)
    and cell_of(place.y - cells_searched) <= row <= cell_of(place.y + cells_searched)
}

pub spec fn rises(indexes: [Size]) -> Bool {
  every later in 0..indexes.size {
    every earlier in 0..later { indexes[earlier] < indexes[later] }
  }
}

spec fn are_distinct(indexes: [Size]) -> Bool {
  every later in 0..indexes.size {
    every earlier in 0..later { indexes[earlier] != indexes[later] }
  }
}

spec fn home(points: [Point], index: Int, radius: F64) -> (Int, Int) {
  opaque
  point = points.get(index) else return (0, 0)
  place = in_cells(point, points[0], radius)
  (cell_of(place.x), cell_of(place.y))
}

// Whether each of the first `count` points is in its own cell, once, and in no other.
spec fn are_filed(
  cells: Map<(Int, Int), List<Size>>,
  points: [Point],
  count: Int,
  radius: F64,
) -> Bool {
  (every cell, indexes in cells {
    rises(indexes)
      and every index in indexes { index < count and home(points, index, radius) == cell }
  })
    and every index in 0..count {
      cells.get(home(points, index, radius)) is some(indexes) and indexes.has(index)
    }
}
