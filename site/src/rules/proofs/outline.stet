part of outline

// These lemmas prove that an outline which misses a patch winds equally around all of
// its points. Going from the patch's center to another point, an edge's crossing changes only where
// one of its ends is passed, east of the patch. Each end belongs to two edges, so those cancel.

spec fn passed(corner: Point, patch: Patch, point: Point) -> Int {
  if corner.x <= patch.center.x { return 0 }
  if point.y < corner.y <= patch.center.y { return 1 }
  if patch.center.y < corner.y <= point.y { return -1 }
  0
}

proof fn patch_is_on_one_side(edge: Edge, patch: Patch, point: Point) {
  require edge.line_misses(patch) and patch.has(point)
  claim (edge.side_of(point) > 0) == (edge.side_of(patch.center) > 0)
  claim edge.side_of(point) != 0
}

proof fn crossing_changes_at_ends(edge: Edge, patch: Patch, point: Point) {
  require edge.misses(patch) and patch.has(point)
  claim crossing(edge, point) - crossing(edge, patch.center)
    == passed(edge.to, patch, point) - passed(edge.from, patch, point)

  if edge.line_misses(patch) {
    patch_is_on_one_side(edge, patch, point)
    level_with_from = Point { x: patch.center.x, y: edge.from.y }
    level_with_to = Point { x: patch.center.x, y: edge.to.y }
    if patch.has(level_with_from) { patch_is_on_one_side(edge, patch, level_with_from) }
    if patch.has(level_with_to) { patch_is_on_one_side(edge, patch, level_with_to) }
  }
}

proof fn winding_changes_at_ends(edges: [Edge], patch: Patch, point: Point) {
  require patch.has(point) and every edge in edges { edge.misses(patch) }
  require every i in 1..edges.size { edges[i - 1].to == edges[i].from }
  claim if edges.size > 0 {
    winding(edges, point) - winding(edges, patch.center)
      == passed(edges[edges.size - 1].to, patch, point) - passed(edges[0].from, patch, point)
  }

  if edges.size > 0 {
    winding_changes_at_ends(edges[..edges.size - 1], patch, point)
    crossing_changes_at_ends(edges[edges.size - 1], patch, point)
  }
}

// With edges that are level, upright or at 45 degrees, "inside" takes no multiplying. That's what
// lets a claim be proved for a house of any size.

pub spec fn Outline.is_simply_drawn(self) -> Bool {
  3 <= @corners.size <= 7 and every index in 0..@corners.size { is_plain(@edge(index)) }
}

spec fn is_plain(edge: Edge) -> Bool {
  edge.east() == 0
    or edge.south() == 0
    or edge.east() == edge.south()
    or edge.east() == -edge.south()
}

spec fn plain_crossing(edge: Edge, point: Point) -> Int {
  down = point.y - edge.from.y
  across = if edge.east() == 0 { 0 } else if edge.east() == edge.south() { down } else { -down }
  if point.x >= edge.from.x + across { return 0 }
  if edge.from.y <= point.y < edge.to.y { return 1 }
  if edge.to.y <= point.y < edge.from.y { -1 } else { 0 }
}

proof fn crossing_is_plain(edge: Edge, point: Point) {
  require is_plain(edge)
  claim crossing(edge, point) == plain_crossing(edge, point)
}

spec fn Outline.turn(self, index: Int, point: Point) -> Int {
  if index < @corners.size { plain_crossing(@edge(index), point) } else { 0 }
}

pub spec fn Outline.plainly_has(self, point: Point) -> Bool {
  @turn(0, point)
      + @turn(1, point)
      + @turn(2, point)
      + @turn(3, point)
      + @turn(4, point)
      + @turn(5, point)
      + @turn(6, point)
    != 0
}

pub proof fn inside_is_plain(outline: Outline, point: Point) {
  require outline.is_simply_drawn()
  claim outline.has(point) == outline.plainly_has(point)

  // The winding is added up an edge at a time.
  one_more_turn(outline, 0, point)
  one_more_turn(outline, 1, point)
  one_more_turn(outline, 2, point)
  one_more_turn(outline, 3, point)
  one_more_turn(outline, 4, point)
  one_more_turn(outline, 5, point)
  one_more_turn(outline, 6, point)
}

proof fn one_more_turn(outline: Outline, index: Int, point: Point) {
  require outline.is_simply_drawn() and index >= 0

  spec edges = outline.edges()
  claim winding(edges[..min(index + 1, edges.size)], point)
    == winding(edges[..min(index, edges.size)], point) + outline.turn(index, point)

  if index < outline.corners.size { crossing_is_plain(outline.edge(index), point) }
}
