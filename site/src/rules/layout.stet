// What part of the ground a drawing shows, and where its labels go.
import ./geometry { Length, Patch, Point, foot }
import ./measurements { Measurements, drawn }
import ./plans { Plan }

// Every drawing is this many units in size, whatever the house.
pub const lot_width = 96
pub const lot_height = 60

// `origin` is the drawing's top left corner, and `unit` is how long each of its units is on the
// ground. There's a label for each slope, in order.
pub data Layout { origin: Point, unit: Length, labels: List<Patch> }

pub fn layout_of(plan: Plan, measured: Measurements?) -> Layout {
  if measured is some(size) { fitted(plan, size) } else { sample(plan) }
}

fn sample(plan: Plan) -> Layout {
  centers: List<(Int, Int)> = match plan {
    :gable => [(48, 10), (48, 50)]
    :hip => [(48, 8), (86, 30), (48, 52), (10, 30)]
    :cross_gable => [(48, 5), (68, 42), (17, 50), (59, 50)]
    :hip_and_valley => [(48, 5), (88, 25), (25, 46), (8, 25), (40, 53), (81, 50)]
  }

  labels = centers.map(((x, y)) => label_at(x * foot, y * foot, foot))
  Layout { origin: Point { x: 0, y: 0 }, unit: foot, labels }
}

// A label is 14 by 5 of its own units.
fn label_at(x: Int, y: Int, unit: Int) -> Patch {
  Patch { center: Point { x, y }, half_width: 7 * unit, half_height: 5 * unit / 2 }
}

// The most units that a house takes. That leaves room for a label on each side, and for the scale
// bar and the north arrow above, so the house's middle is a little below the drawing's.
const room_across = 58
const room_down = 42
const middle_down = 31

fn fitted(plan: Plan, size: Measurements) -> Layout {
  (length, width) = (drawn(size.length), drawn(size.width))
  depth = width + (size.wing.map(wing => drawn(wing.reach)) else 0)
  unit = max(length.ceil_div(room_across), depth.ceil_div(room_down))

  Point { x: left, y: top } = plan.corner()
  (middle, eave) = (left + length / 2, top + width)
  origin = Point { x: middle - lot_width / 2 * unit, y: top + depth / 2 - middle_down * unit }

  // These labels are larger than a sample's, to be read on a phone. Each has its center `beside` or
  // `below` what it has to clear.
  label_unit = unit * 5 / 4
  (beside, below) = (label_unit * 15 / 2, label_unit * 3)

  var bottom_x = middle, wing_labels = List<Patch>()
  if size.wing is some(wing) {
    (half, reach) = (drawn(wing.width) / 2, drawn(wing.reach))
    ridge = left + drawn(wing.distance) + half
    for x in [ridge - beside, ridge + beside] {
      wing_labels.push(label_at(x, eave + reach + below, label_unit))
    }

    // The bottom slope's goes under its longer eave, clear of the wing. If that's short, it has to
    // clear the wing's labels too.
    clear = beside + if reach < 2 * below { max(half, 2 * beside) } else { half }
    bottom_x = if ridge < middle {
      max((ridge + half + left + length) / 2, ridge + clear)
    } else {
      min((left + ridge - half) / 2, ridge - clear)
    }
  }

  north = label_at(middle, top - below, label_unit)
  south = label_at(bottom_x, eave + below, label_unit)
  if not plan.is_hipped {
    return Layout { origin, unit, labels: [north, south] + wing_labels }
  }

  east = label_at(left + length + beside, top + width / 2, label_unit)
  west = label_at(left - beside, top + width / 2, label_unit)
  Layout { origin, unit, labels: [north, east, south, west] + wing_labels }
}

// The feet that the scale bar stands for. It's never over 20 units long.
pub table scale_feet(unit: Length) -> Int {
  0..500     => 5
  500..1500  => 10
  1500..3000 => 20
  else       => 50
}
