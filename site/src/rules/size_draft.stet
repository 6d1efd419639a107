// A house's measurements, while they're being typed.
import ./forms { FormDraft, Refused }
import ./measurements { Fault, Feet, Measurements, Wing }
import ./plans { Plan }
import ./tenths { tenths_text }

pub data SizeDraft {
  length: Text = "",
  width: Text = "",
  wing_width: Text = "",
  reach: Text = "",
  distance: Text = "",
}

pub fn SizeDraft.of(measured: Measurements?) -> SizeDraft {
  size = measured else return SizeDraft {}
  SizeDraft {
    length: tenths_text(size.length.units),
    width: tenths_text(size.width.units),
    wing_width: size.wing.map(wing => tenths_text(wing.width.units)) else "",
    reach: size.wing.map(wing => tenths_text(wing.reach.units)) else "",
    distance: size.wing.map(wing => tenths_text(wing.distance.units)) else "",
  }
}

pub SizeDraft is FormDraft {
  fn follow(edit self, before: SizeDraft, after: SizeDraft) {
    claim if old self == before { self == after }
    claim if before == after { self == old self }

    if @length == before.length { @length = after.length }
    if @width == before.width { @width = after.width }
    if @wing_width == before.wing_width { @wing_width = after.wing_width }
    if @reach == before.reach { @reach = after.reach }
    if @distance == before.distance { @distance = after.distance }
  }
}

// Returns none if she has left it all blank. A wing's fields count only on a drawing that has one.
pub fn SizeDraft.finish(self, plan: Plan) -> Measurements? {
  claim if succeeds { (result is none) == @is_blank(plan) }

  // No number is assumed, swapped or put right, and just those that aren't allowed are refused.
  claim if succeeds and result is some(size) { @says(size) and size.are_allowed(plan) }
  claim every size: Measurements {
    if @says(size) and size.are_allowed(plan) { succeeds }
  }

  if @is_blank(plan) { return none }

  var size = Measurements { length: entered(@length, "length"), width: entered(@width, "width") }
  if plan.wing is not none {
    size.wing = Wing {
      width: entered(@wing_width, "{wing_noun(plan)}'s width"),
      reach: entered(@reach, "reach"),
      distance: entered(@distance, "distance from the left end"),
    }
  }

  if size.fault(plan) is some(fault) { fail Refused { reason: explain(fault, wing_noun(plan)) } }
  size
}

spec fn SizeDraft.says(self, size: Measurements) -> Bool {
  parse_feet(@length) == size.length
    and parse_feet(@width) == size.width
    and if size.wing is some(wing) {
      parse_feet(@wing_width) == wing.width
        and parse_feet(@reach) == wing.reach
        and parse_feet(@distance) == wing.distance
    }
}

fn SizeDraft.is_blank(self, plan: Plan) -> Bool {
  is_wing_blank = @wing_width.is_blank() and @reach.is_blank() and @distance.is_blank()
  @length.is_blank() and @width.is_blank() and (plan.wing is none or is_wing_blank)
}

fn entered(text: Str, name: Str) -> Feet {
  parse_feet(text) else fail Refused {
    reason: if text.is_blank() {
      "The {name} is blank. Fill in all of the measurements, or none."
    } else {
      "Enter the {name} in feet, to a tenth, such as 24 or 24.5."
    },
  }
}

// Some keypads have a comma for the point. One that marks thousands isn't taken for it.
fn parse_feet(text: Str) -> Feet? {
  if text.trim().cut(',') is (whole, some(tenth)) and tenth.size == 1 {
    return Feet.read("{whole}.{tenth}")
  }

  Feet.read(text.trim())
}

pub fn wing_noun(plan: Plan) -> Text { (plan.wing else "wing").lower_ascii() }

fn explain(fault: Fault, wing: Str) -> Text {
  match fault {
    :length => "The length has to be from 12 to 120 ft."
    :width => "The width has to be from 12 to 120 ft."
    :wider_than_long => "On a hipped roof, the length has to be at least the width."
    :other_drawing => "Those measurements are for another drawing."
    :wing_width => "The {wing} has to be at least 8 ft wide, and under the house's width."
    :reach => "The {wing} has to reach from 1 to 60 ft past the eave."
    :wing_position => "The {wing} has to be at least 1 ft from each end of the house."
  }
}
