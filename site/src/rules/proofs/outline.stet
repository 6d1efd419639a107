part of outline

// These lemmas prove that an outline which misses a patch winds equally around all of
// its points. Going from the patch's center to another point, an edge's crossing changes only where
// one of its ends is passed, east of the patch. Each end belongs to two edges, so those cancel.

spec fn passed(corner: Point, patch: Patch, point: Point) -> Int {
  if corner.x <= patch.center.x { return 0 }
  if point.y < corner.y <= patch.center.y { return 1 }
  if patch.center.y < corner.y <= point.y { return -1 }
  0
}

proof fn patch_is_on_one_side(edge: Edge, patch: Patch, point: Point) {
  require edge.line_misses(patch) and patch.has(point)
  claim (edge.side_of(point) > 0) == (edge.side_of(patch.center) > 0)
  claim edge.side_of(point) != 0
}

proof fn crossing_changes_at_ends(edge: Edge, patch: Patch, point: Point) {
  require edge.misses(patch) and patch.has(point)
  claim crossing(edge, point) - crossing(edge, patch.center)
    == passed(edge.to, patch, point) - passed(edge.from, patch, point)

  if edge.line_misses(patch) {
    patch_is_on_one_side(edge, patch, point)
    level_with_from = Point { x: patch.center.x, y: edge.from.y }
    level_with_to = Point { x: patch.center.x, y: edge.to.y }
    if patch.has(level_with_from) { patch_is_on_one_side(edge, patch, level_with_from) }
    if patch.has(level_with_to) { patch_is_on_one_side(edge, patch, level_with_to) }
  }
}

proof fn winding_changes_at_ends(edges: [Edge], patch: Patch, point: Point) {
  require patch.has(point) and every edge in edges { edge.misses(patch) }
  require every i in 1..edges.size { edges[i - 1].to == edges[i].from }
  claim if edges.size > 0 {
    winding(edges, point) - winding(edges, patch.center)
      == passed(edges[edges.size - 1].to, patch, point) - passed(edges[0].from, patch, point)
  }

  if edges.size > 0 {
    winding_changes_at_ends(edges[..edges.size - 1], patch, point)
    crossing_changes_at_ends(edges[edges.size - 1], patch, point)
  }
}
