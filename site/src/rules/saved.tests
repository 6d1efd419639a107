import ./samples { NearHouse, at, inspected }
import ./survey { Cause }

type Step = pitch(Pitch?) | place(NearHouse, NearHouse) | mark(i8, i8, Cause) | lift

fn take_step(edit survey: Survey, step: Step) {
  match step {
    :pitch(pitch) => survey.set_pitch(pitch)
    :place(x, y) => survey.place_square(at(F64(x), F64(y)))
    :mark(east, south, cause) => if survey.center is some(center) {
      survey.mark(center.moved(Int(east) * 50, Int(south) * 50), cause)
    }
    :lift => survey.remove_square()
  }
}

test "whatever is entered reads back the same" (plan: Plan, steps: List<(u8, Step)>) {
  var roof = inspected(plan, [4])
  for (slope, step) in steps {
    take_step(edit roof.surveys[Int(slope) % roof.surveys.size], step) catch _ { continue }
  }

  expect json.decode<SavedRoof>(json.encode(SavedRoof.of(roof))).restore() == roof
}

test "a record that breaks a rule isn't restored" {
  var saved = SavedRoof.of(inspected(:gable, [4, 9]))
  match each("on the ridge", "no pitch", "pin on the lawn", "pin repeated", "slope missing") {
    "on the ridge" => saved.slopes[0].center = at(40.0, 30.0)
    "no pitch" => saved.slopes[0].pitch = none
    "pin on the lawn" => saved.slopes[0].pins[0].at = at(1.0, 1.0)
    "pin repeated" => saved.slopes[0].pins[3] = saved.slopes[0].pins[0]
    else => saved.slopes.truncate(1)
  }

  expect saved.restore() is none
}

// At 24/12, a quarter of a foot up the slope looks like 0.1118 ft.
test "the nearest pins that can be marked are read at any pitch, and nearer ones are refused" {
  var roof = inspected(:gable, [0])
  roof.surveys[0].set_pitch(24.0)
  for y in [22.0, 22.112] { roof.surveys[0].mark(at(48.0, y), :hail) }

  // An older record's pitch may have been lowered with the square off.
  var saved = SavedRoof.of(roof)
  saved.slopes[0].pitch = 0.0
  restored = saved.restore() else panic("it keeps the rules")
  expect restored.surveys[0].hits() == 2 and SavedRoof.of(restored) == saved
  saved.slopes[0].pins[1].at.y -= 1
  expect saved.restore() is none
}
