// A polygon, which may have notches, as a slope does where a wing of the house joins it.
import ./geometry { Edge, Patch, Point }

part proofs/outline

// The corners go clockwise.
pub data Outline { corners: List<Point> }

fn Outline.edge(self, index: Int) -> Edge {
  require 0 <= index < @corners.size

  Edge {
    from: @corners[index],
    to: @corners[if index + 1 == @corners.size { 0 } else { index + 1 }],
  }
}

pub fn Outline.edges(self) -> List<Edge> { List.filled_by(@corners.size, index => @edge(index)) }

// A point is inside if the outline winds around it.
pub fn Outline.has(self, point: Point) -> Bool { winding(@edges(), point) != 0 }

fn winding(edges: [Edge], point: Point) -> Int { edges.sum(edge => crossing(edge, point)) }

// This is 1 if the edge passes east of the point going south, -1 going north, and otherwise 0.
fn crossing(edge: Edge, point: Point) -> Int {
  if edge.from.y <= point.y < edge.to.y and edge.side_of(point) > 0 { return 1 }
  if edge.to.y <= point.y < edge.from.y and edge.side_of(point) < 0 { return -1 }
  0
}

// Testing the patch's corners wouldn't do, since the tip of a notch can come in between them.
pub fn Outline.encloses(self, patch: Patch) -> Bool {
  claim if result {
    every point: Point {
      if patch.has(point) { @has(point) }
    }
  }

  if not @edges().all(edge => edge.misses(patch)) { return false }
  prove every point: Point {
    if patch.has(point) { @has(point) == @has(patch.center) }
  } by {
    winding_changes_at_ends(@edges(), patch, point)
  }

  @has(patch.center)
}

// The shoelace formula.
pub fn Outline.area(self) -> Int {
  @edges().sum(edge => edge.from.x * edge.to.y - edge.to.x * edge.from.y) / 2
}

pub fn Outline.bounds(self) -> Patch {
  (xs, ys) = (@corners.map(corner => corner.x), @corners.map(corner => corner.y))
  (west, east) = (xs.min() else 0, xs.max() else 0)
  (north, south) = (ys.min() else 0, ys.max() else 0)
  Patch {
    center: Point { x: (west + east) / 2, y: (north + south) / 2 },
    half_width: (east - west) / 2,
    half_height: (south - north) / 2,
  }
}
