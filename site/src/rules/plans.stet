// The sample overhead drawings. Their measurements are in feet from the lot's northwest corner.
import ./geometry { Patch, Point, foot }
import ./outline { Outline }
import ./slope { Facing, Fixture, FixtureKind, Slope }

pub const lot_width = 96
pub const lot_height = 60

pub table Plan   | label: Str {
  gable          | "Gable"
  hip            | "Hip"
  cross_gable    | "Cross gable"
  hip_and_valley | "Hip and valley"
}

pub fn Plan.slopes(self) -> List<Slope> {
  match self {
    :gable => gable()
    :hip => hip()
    :cross_gable => cross_gable()
    :hip_and_valley => hip_and_valley()
  }
}

fn gable() -> List<Slope> {
  chimney = fixture(:chimney, 66, 25)
  [
    face(:north, [(20, 15), (76, 15), (76, 30), (20, 30)], (48, 10), fixtures: [chimney]),
    face(:south, [(20, 30), (76, 30), (76, 45), (20, 45)], (48, 50)),
  ]
}

fn hip() -> List<Slope> {
  [
    face(:north, [(19, 13), (77, 13), (60, 30), (36, 30)], (48, 8)),
    face(:east, [(77, 13), (77, 47), (60, 30)], (86, 30)),
    face(:south, [(36, 30), (60, 30), (77, 47), (19, 47)], (48, 52)),
    face(:west, [(19, 13), (36, 30), (19, 47)], (10, 30)),
  ]
}

fn cross_gable() -> List<Slope> {
  skylights = [fixture(:skylight, 56, 16), fixture(:skylight, 61, 16)]
  south = [(18, 23), (78, 23), (78, 37), (50, 37), (38, 25), (26, 37), (18, 37)]
  [
    face(:north, [(18, 9), (78, 9), (78, 23), (18, 23)], (48, 5), fixtures: skylights),
    face(:south, south, (68, 42)),
    face(:west, [(38, 25), (38, 55), (26, 55), (26, 37)], (17, 50), wing: "Wing"),
    face(:east, [(38, 25), (50, 37), (50, 55), (38, 55)], (59, 50), wing: "Wing"),
  ]
}

fn hip_and_valley() -> List<Slope> {
  chimney = fixture(:chimney, 60, 20)
  south = [(32, 25), (64, 25), (80, 41), (72, 41), (60, 29), (48, 41), (16, 41)]
  [
    face(:north, [(16, 9), (80, 9), (64, 25), (32, 25)], (48, 5), fixtures: [chimney]),
    face(:east, [(80, 9), (80, 41), (64, 25)], (88, 25)),
    face(:south, south, (25, 46)),
    face(:west, [(16, 9), (32, 25), (16, 41)], (8, 25)),
    face(:west, [(60, 29), (60, 55), (48, 55), (48, 41)], (40, 53), wing: "Garage"),
    face(:east, [(60, 29), (72, 41), (72, 55), (60, 55)], (81, 50), wing: "Garage"),
  ]
}

fn face(
  facing: Facing,
  corners: [(Int, Int)],
  label_at: (Int, Int),
  fixtures: [Fixture] = [],
  wing: Text? = none,
) -> Slope {
  outline = Outline { corners: corners.map(point) }
  Slope { wing, facing, outline, label_at: point(label_at), fixtures }
}

fn fixture(kind: FixtureKind, x: Int, y: Int) -> Fixture {
  (width, height) = if kind is :chimney { (4, 3) } else { (3, 4) }
  patch = Patch {
    center: point((x, y)),
    half_width: width * foot / 2,
    half_height: height * foot / 2,
  }

  Fixture { kind, patch }
}

fn point(feet: (Int, Int)) -> Point { Point { x: feet.0 * foot, y: feet.1 * foot } }
