// Finds the points that are near a place, without looking at all of them.

import ./plane { Point, distance }

// The points are filed in square cells that are two radii wide, so a search usually reads four.
pub type Grid {
  pub readonly points: [Point],
  pub readonly radius: F64,
  cells: Map<(Int, Int), List<Size>>,
}

// How far a search looks, in cells. It's a little over a radius, to allow for rounding.
const reach = 0.501

pub fn Grid.new(points: [Point], radius: F64) -> Grid {
  require radius > 0.0
  claim identical(result.points, points) and identical(result.radius, radius)

  var grid = Grid { points, radius, cells: Map() }
  for index, point in points {
    place = grid.in_cells(point)
    grid.cells.get_or_insert((cell_of(place.x), cell_of(place.y)), []).push(index)
  }

  grid
}

// Returns the indexes of the points within the radius of `center`, in increasing order.
pub fn Grid.near(self, center: Point) -> List<Size> {
  claim every index in result {
    index < @points.size and distance(center, @points[index]) <= @radius
  }

  var found = List<Size>()
  if @points.is_empty() { return found }

  place = @in_cells(center)
  for column in cell_of(place.x - reach)..=cell_of(place.x + reach) {
    for row in cell_of(place.y - reach)..=cell_of(place.y + reach) {
      indexes = @cells.get((column, row)) else continue
      for index in indexes {
        if distance(center, @points[index]) <= @radius { found.push(index) }
      }
    }
  }

  found.sort()
  found
}

// Cells are counted from the first point, which keeps their numbers exact far from the origin.
fn Grid.in_cells(self, point: Point) -> Point { (point - @points[0]) / @radius / 2.0 }

// Places beyond the range of Int share the outermost cells, and their distances tell them apart.
fn cell_of(coordinate: F64) -> Int { coordinate.floor().to_int_clamped() }
