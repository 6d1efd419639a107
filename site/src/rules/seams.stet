// The lines that bound a roof's slopes, each of which takes its own kind of trim.
import ./geometry { Edge }
import ./slope { Facing }
import ./survey { Survey }

pub type SeamKind = eave | rake | ridge | hip | valley

// `feet` is the true length, which is more than the drawn one unless the seam is level.
pub data Seam { edge: Edge, kind: SeamKind, feet: F64 }

// Lists each seam of the `chosen` slopes once, even if two of them share it. If their pitches
// disagree about its length, the longer is taken, so that the order isn't short.
pub fn seams_around(chosen: [Survey], roof: [Survey]) -> List<Seam> {
  all_edges = roof.flat_map(survey => survey.slope.outline.edges())
  var seams = List<Seam>()
  for survey in chosen {
    pitch = survey.pitch else continue
    for edge in survey.slope.outline.edges() {
      (east, south) = survey.slope.true_offset(edge.from, edge.to, pitch)
      feet = east.hypot(south)

      // Outlines go clockwise, so a neighbor has the same edge the other way around.
      twin = Edge { from: edge.to, to: edge.from }
      if seams.find_where(seam => seam.edge == twin) is some(index) {
        seams[index].feet = max(seams[index].feet, feet)
      } else {
        seams.push(Seam {
          edge,
          kind: kind_of(edge, survey.slope.facing, all_edges.has(twin)),
          feet,
        })
      }
    }
  }

  seams
}

fn kind_of(edge: Edge, facing: Facing, is_shared: Bool) -> SeamKind {
  is_level = if facing.is_north_or_south() { edge.south() == 0 } else { edge.east() == 0 }
  is_below_slope = match facing {
    :north => edge.east() > 0
    :east => edge.south() > 0
    :south => edge.east() < 0
    :west => edge.south() < 0
  }

  classify(is_shared, is_level, is_below_slope)
}

table classify(is_shared: Bool, is_level: Bool, is_below_slope: Bool) -> SeamKind {
  false | true  | _     => :eave
  false | false | _     => :rake
  true  | true  | _     => :ridge
  true  | false | false => :hip
  true  | false | true  => :valley
}
