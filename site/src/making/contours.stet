// The outlines of the ground above some height, found by marching squares.
import vectors { vec2 }
import ../rules/chart { Point, columns, rows }
import ./terrain { Terrain }

// `patches` are polygons that together cover the higher ground, and `edges` are the line round it.
pub data Contour { patches: List<List<Point>> = [], edges: List<(Point, Point)> = [] }

const corners = [(0, 0), (1, 0), (1, 1), (0, 1)]

pub fn Contour.of(ground: Terrain, level: F64) -> Contour {
  var contour = Contour {}
  for row in 0..rows {
    for column in 0..columns { contour.add(clip_cell(ground, level, column, row)) }
  }

  contour
}

// A patch's corner is either one of its cell's, or a place where the contour crosses a side.
data Vertex { point: Point, is_crossing: Bool }

fn clip_cell(ground: Terrain, level: F64, column: Int, row: Int) -> List<Vertex> {
  points = corners.map(((x, y)) => vec2(F64(column + x), F64(row + y)))
  rises = corners.map(((x, y)) => ground.height(column + x, row + y) - level)
  var vertices = List<Vertex>()
  for here in 0..4 {
    next = (here + 1) % 4
    if rises[here] >= 0.0 {
      vertices.push(Vertex { point: points[here], is_crossing: false })
    }

    if (rises[here] >= 0.0) != (rises[next] >= 0.0) {
      point = points[here].mix(points[next], rises[here] / (rises[here] - rises[next]))
      vertices.push(Vertex { point, is_crossing: true })
    }
  }

  vertices
}

fn Contour.add(edit self, vertices: [Vertex]) {
  if vertices.is_empty() { return }
  @patches.push(vertices.map(vertex => vertex.point))
  for index, vertex in vertices {
    next = vertices[(index + 1) % vertices.size]
    if vertex.is_crossing and next.is_crossing { @edges.push((vertex.point, next.point)) }
  }
}
