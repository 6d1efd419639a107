// Moving a survey onto its slope, once the house has been measured.
part of survey

// The same survey, on its slope as that has now been measured. It fails if the square has no room.
pub fn Survey.moved_onto(self, slope: Slope) -> Survey {
  require slope.facing == @slope.facing
  claim if has_room_at(slope, @center, @pitch) { succeeds }
  claim if succeeds { result.slope == slope and result.is_carried_from(self) }

  // She counted in a real chalk square, so no measurement can change her tallies or the finding.
  claim if succeeds { result.counts_as(self) }

  var center = @center
  if @placement() is some(before) { center = checked_place(slope, before.pitch, before.center) }

  (east, south) = slide(@center, center)
  shifted = @pins.map(pin => pin.shifted(east, south))
  prove are_separate(shifted, slope)
  pins = shifted.filter(pin => slope.has(pin.at))
  prove are_separate(pins, slope)
  moved = Survey { slope, pitch: @pitch, center, pins }

  // A pin keeps its side of the line, and one that's inside is on the shingles, so it's kept.
  prove every pin in @pins {
    moved.is_in_sample(pin.shifted(east, south)) == @is_in_sample(pin)
  }

  prove every pin in shifted {
    if moved.is_in_sample(pin) { slope.has(pin.at) }
  }

  moved
}

// A square that has room stays where it was. Its pins go wherever it does, and with no square they
// stay. Just those are removed that would be off the shingles.
pub spec fn Survey.is_carried_from(self, before: Survey) -> Bool {
  east = (@center?.x else 0) - (before.center?.x else 0)
  south = (@center?.y else 0) - (before.center?.y else 0)
  shifted = before.pins.map(pin => pin.shifted(east, south))
  (@center is none) == (before.center is none)
    and (if has_room_at(@slope, before.center, before.pitch) { @center == before.center })
    and @pins == shifted.filter(pin => is_on_shingles(pin.at, @slope))
}

pub spec fn Survey.counts_as(self, other: Survey) -> Bool {
  @pitch == other.pitch
    and (every cause: Cause { @count_inside(cause) == other.count_inside(cause) })
    and every thresholds: Thresholds {
      finding_for(self, thresholds) == finding_for(other, thresholds)
    }
}

// How far east and south a square has gone, if there is one.
fn slide(from: Point?, to: Point?) -> (Int, Int) {
  if from is some(a) and to is some(b) { (b.x - a.x, b.y - a.y) } else { (0, 0) }
}

// `Point.moved` won't do, since it stops a point at the edge of the coordinates' range. The proofs
// above need every pin to go exactly as far as the square does.
fn Pin.shifted(self, east: Int, south: Int) -> Pin {
  claim result.cause == @cause and result.at.x - @at.x == east and result.at.y - @at.y == south

  Pin { at: Point { x: @at.x + east, y: @at.y + south }, cause: @cause }
}
