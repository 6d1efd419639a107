// Where a drawing's labels go.
import ./geometry { Patch, Point, foot }
import ./plans { Plan }

pub const lot_width = 96
pub const lot_height = 60

// There's one for each slope, in order.
pub fn labels_of(plan: Plan) -> List<Patch> {
  centers: List<(Int, Int)> = match plan {
    :gable => [(48, 10), (48, 50)]
    :hip => [(48, 8), (86, 30), (48, 52), (10, 30)]
    :cross_gable => [(48, 5), (68, 42), (17, 50), (59, 50)]
    :hip_and_valley => [(48, 5), (88, 25), (25, 46), (8, 25), (40, 53), (81, 50)]
  }

  centers.map(((x, y)) => Patch { center: Point { x: x * foot, y: y * foot }, half_width: 7 * foot, half_height: 5 * foot / 2 })
}
