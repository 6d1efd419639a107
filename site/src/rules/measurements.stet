// The size of a house, in feet as seen from above.
import ./plans { Plan }

pub type Feet = Decimal(1)

// It reaches past the bottom eave. `distance` is from the house's left end to the wing's left side.
pub data Wing { width: Feet, reach: Feet, distance: Feet }

// `length` is across the drawing.
pub data Measurements { length: Feet, width: Feet, wing: Wing? = none }

pub type Fault =
  | length
  | width
  | wider_than_long
  | other_drawing
  | wing_width
  | reach
  | wing_position

// This spells out README.md's rule, and shares nothing with the check.
pub spec fn Measurements.are_allowed(self, plan: Plan) -> Bool {
  (length, width) = (@length.units, @width.units)
  120 <= length <= 1200
    and 120 <= width <= 1200
    and (if plan is :hip | :hip_and_valley { length >= width })
    and (@wing is not none) == (plan is :cross_gable | :hip_and_valley)
    and if @wing is some(wing) {
      80 <= wing.width.units < width
        and 10 <= wing.reach.units <= 600
        and 10 <= wing.distance.units
        and wing.distance.units + wing.width.units + 10 <= length
    }
}

// The form and the saved records both go through this.
pub fn Measurements.fault(self, plan: Plan) -> Fault? {
  claim (result is none) == @are_allowed(plan)

  if not (12 <= @length <= 120) { return :length }
  if not (12 <= @width <= 120) { return :width }
  if plan.is_hipped and @length < @width { return :wider_than_long }
  if (@wing is none) != (plan.wing is none) { return :other_drawing }

  wing = try @wing
  if not (8 <= wing.width < @width) { return :wing_width }
  if not (1 <= wing.reach <= 60) { return :reach }
  if not (1 <= wing.distance <= @length - wing.width - 1) { return :wing_position }
  none
}

// In the drawing's thousandths of a foot.
pub fn drawn(feet: Feet) -> Int { feet.units * 100 }
