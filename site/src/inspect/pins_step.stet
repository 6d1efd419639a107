// Pinning the bruises in a test square, and what they add up to.
import icons { Icon }
import ../drawing/shapes { PinIcon }
import ../rules/finding { Thresholds }
import ../rules/inspection { Inspection }
import ../rules/survey { Cause, Survey }
import ../state/editor { Tool, tool_key }
import ../verdict { reason }
import ./close_up { CloseUp }

pub view PinsStep(roof: Inspection, survey: Survey) {
  center = survey.center else return
  pitch = survey.pitch else return

  <Tools survey={survey}/>
  <CloseUp survey={survey} center={center} pitch={pitch} pattern_number={roof.surveys.size}/>
  <Gauge hits={survey.count_inside(:hail)} thresholds={roof.details.terms.thresholds}/>
  <p class="reason" role="status">
    {reason(roof, survey)}
    if survey.count_outside() > 0 {
      <span class="muted">
        " {survey.count_outside().with_noun("pin is", "pins are")} outside, and not counted."
      </span>
    }
  </p>
  <div class="actions">
    <button class="small" disabled={survey.pins.is_empty()} on.click={editor.clear_pins()}>
      "Clear pins"
    </button>
    <button class="small" on.click={editor.remove_square()}>"Remove square"</button>
  </div>
}

// Each cause's button also shows how many of its pins are inside the square.
view Tools(survey: Survey) {
  <div class="tools" role="group" aria-label="Tool">
    for cause in Cause.all {
      <ToolButton tool={:pin(cause)}>
        <PinIcon cause={cause}/>
        <span class="cause">{cause.name}</span>
        <b>"{survey.count_inside(cause)}"</b>
      </ToolButton>
    }
    <ToolButton tool={:eraser}><Icon name={icons.eraser}/></ToolButton>
  </div>
}

view ToolButton(tool: Tool, children: view()) {
  <button
    aria-label={tool.label()}
    aria-pressed={editor.tool == tool}
    data-tip={tool.label()}
    data-tip-keys={tool_key(tool)}
    on.click={editor.choose_tool(tool)}
  >
    children()
  </button>
}

// The hits, on a scale that runs a little past the threshold for replacing.
view Gauge(hits: Int, thresholds: Thresholds) {
  most = max(F64(thresholds.replace_from) * 1.5, F64(hits))
  repair_at = 100.0 * F64(thresholds.repair_from) / most
  replace_at = 100.0 * F64(thresholds.replace_from) / most

  <div class="gauge" aria-hidden="true">
    <span data-finding="no_action" style.width="{repair_at}%"></span>
    <span data-finding="repair" style.width="{replace_at - repair_at}%"></span>
    <span data-finding="replace" style.width="{100.0 - replace_at}%"></span>
    <b style.left="{100.0 * F64(hits) / most}%">"{hits}"</b>
  </div>
}
