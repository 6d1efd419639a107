// The overhead drawing as Inspect shows it, with what can be clicked or dragged, and its caption.
import ../drawing/roof { RoofDrawing }
import ../drawing/shapes { OutlineShape, PatchShape }
import ../rules/geometry { Patch, Point, in_feet }
import ../rules/inspection { Inspection }
import ../rules/layout { Layout }
import ../rules/survey { Survey }
import ../state/editor
import ./arrows { arrow_step }

// `preview` is the square that a click would place.
pub view Targets(roof: Inspection, layout: Layout, preview: Patch?) {
  live survey = roof.surveys[editor.selected]

  <RoofDrawing roof={roof} class="editing" role="group" aria-label="Overhead drawing">
    for index, other in roof.surveys key index {
      <OutlineShape outline={other.slope.outline} class="target"/>
      <PatchShape patch={layout.labels[index]} class="target"/>
    }
    <OutlineShape outline={@survey.slope.outline} class="selected"/>
    if preview is some(square) { <PatchShape patch={square} class="preview"/> }
    if @survey.square() is some(square) { <Handle square={square}/> }
  </RoofDrawing>
}

view Handle(square: Patch) {
  fn nudge(event: KeyEvent) {
    (east, south) = arrow_step(event) else return
    event.prevent_default()
    center = square.center
    editor.place_square(Point.from_feet(in_feet(center.x) + east, in_feet(center.y) + south))
  }

  <PatchShape
    patch={square}
    class="handle"
    tabindex="0"
    role="application"
    aria-label="Test square. The arrow keys move it."
    on.keydown={nudge(event)}
  />
}

pub view NextStep(roof: Inspection) {
  survey = roof.surveys[editor.selected]

  <figcaption>{next_step(survey, roof.name_of(survey), editor.tool)}</figcaption>
}

fn next_step(survey: Survey, name: Str, tool: editor.Tool) -> Text {
  if survey.is_too_small() {
    return "The {name} slope is too small for a test square. Click another slope."
  }

  if survey.pitch is none {
    return "Enter the {name} slope's pitch, or click another slope."
  }

  if survey.center is none { return "Click the {name} slope to place its test square." }
  task = if tool is :pin(cause) { "pin {cause.label.lower_ascii()}" } else { "erase a pin" }
  "Click in the square or its close-up to {task}. Drag the square to move it, or click another slope."
}
