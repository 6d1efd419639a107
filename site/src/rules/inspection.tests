import json
import ./measurements { Feet }
import ./pitch { Pitch }
import ./samples { House, Share, at, inspected }
import ./saved { SavedRoof }
import ./survey { Cause }

fn gable(length: Feet, width: Feet) -> Measurements { Measurements { length, width } }

test "a square that has room stays where it is, and so do its pins" {
  var roof = inspected(:gable, [3, 9])
  before = copy roof
  roof.measure(gable(50, 29))
  expect roof.surveys.map(it => (it.center, it.pins))
    == before.surveys.map(it => (it.center, it.pins))
}

// The house's corner is at (20, 15), so its new right end is at x = 50.
test "with no square, pins keep their distance from the corner, or go if that's off their slope" {
  var roof = inspected(:gable, [0])
  for (x, y) in [(49.9, 20.0), (50.1, 20.0), (30.0, 24.9), (30.0, 25.1)] {
    roof.surveys[0].mark(at(x, y), :wear)
  }

  roof.surveys[0].remove_square()
  roof.measure(gable(30, 20))
  expect roof.surveys[0].pins.map(pin => pin.at) == [at(49.9, 20.0), at(30.0, 24.9)]
}

test "a refusal names each slope that has a square and no room, for the way that it faces" {
  var roof = inspected(:hip, [1, 2, 3])
  roof.face(:east)
  before = copy roof
  expect roof.measure(gable(40, 20)) fails NoRoom { slopes: ["North"] }
  expect roof.measure(gable(20, 20)) fails NoRoom { slopes: ["West", "North", "East"] }
  expect roof == before
}

// In feet from the square's center, so that many are on the chalk line.
type Offset = Int where -7 <= it <= 7

data Visit {
  pitch: Pitch,
  wanted: (u8, u8),
  bruises: List<(Offset, Offset, Cause)>,
  keeps_square: Bool,
}

fn carry_out(visit: Visit, edit survey: Survey) {
  survey.set_pitch(visit.pitch)
  survey.place_square(at(F64(visit.wanted.0) / 2.0, F64(visit.wanted.1) / 2.0))
  center = survey.center else panic("the square was just placed")
  for (east, south, cause) in visit.bruises {
    point = survey.slope.point_at(center, (F64(east), F64(south)), visit.pitch)
    survey.mark(point, cause) catch :off_slope { continue }
  }

  if not visit.keeps_square { survey.remove_square() }
}

// The counted pins, each by how far it is from the square's center.
fn close_up(survey: Survey) -> List<(Int, Int, Cause)> {
  center = survey.center else return []
  inside = survey.pins.filter(pin => survey.is_inside(pin))
  inside.map(pin => (pin.at.x - center.x, pin.at.y - center.y, pin.cause))
}

test "from any house to any other, the close-ups stay as they were, and the roof reads back" (
  house: House,
  starts_measured: Bool,
  visits: [Visit; 6],
  shares: [Share; 5],
) {
  var roof = inspected(house.plan, [], measured: if starts_measured { house.size() } else { none })
  for index in 0..roof.surveys.size {
    carry_out(visits[index], edit roof.surveys[index]) catch :no_room { continue }
  }

  before = copy roof
  corrected = House { plan: house.plan, shares }
  slopes = corrected.slopes()
  var cramped = List<Text>()
  for index, survey in before.surveys {
    is_too_small = Survey(slopes[index], pitch: survey.pitch).is_too_small()
    if survey.center is not none and is_too_small { cramped.push(before.name_of(survey)) }
  }

  roof.measure(corrected.size()) catch refusal {
    expect refusal.slopes == cramped and roof == before
    return
  }

  expect cramped.is_empty() and roof.surveys.map(close_up) == before.surveys.map(close_up)
  expect json.decode<SavedRoof>(json.encode(SavedRoof.of(roof))).restore() == roof
}
