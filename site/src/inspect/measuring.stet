// Measuring a roof that has been started, or correcting its measurements.
import icons { Icon }
import widgets/dialog
import ../rules/forms { Refused }
import ../rules/inspection { Inspection, NoRoom }
import ../rules/plans { Plan }
import ../rules/size_draft { SizeDraft }
import ../size_fields { SizeFields }
import ../state/editor
import ../state/taps

pub view MeasureButton(roof: Inspection) {
  var is_open = false

  <button on.click={@is_open = true}><Icon name={icons.ruler}/>"Measure"</button>
  if @is_open {
    <MeasureDialog
      plan={roof.plan}
      start={SizeDraft.of(roof.measured)}
      has_term={roof.details.terms.whole_roof_from is not none}
      on.close={@is_open = false}
    />
  }
}

view MeasureDialog(plan: Plan, start: SizeDraft, has_term: Bool, on.close) {
  var draft = start
  var last_start = start
  var refusal: Text? = none

  // Otherwise, saving would put back what another tab has changed since the form was opened.
  task follow_other_tabs {
    restart on start

    @draft.follow(@last_start, start)
    @last_start = start
  }

  fn submit() {
    save() catch error {
      @refusal = match error {
        Refused(refused) => refused.reason
        NoRoom(cramped) => "Nothing was changed, since a test square would have no room on: {cramped.slopes.join(", ")}."
      }

      return
    }

    close()
  }

  fn close() {
    taps.pause()
    on.close()
  }

  fn save() {
    if @draft.finish(plan) is some(size) { return editor.measure(size) }
    if start != SizeDraft {} {
      fail Refused {
        reason: "Fill in the measurements. Only Undo returns a roof to the sample house.",
      }
    }
  }

  <dialog.AlertDialog class="measuring" aria-label="Measure the house" on.close={close()}>
    <form autocomplete="off" on.input={@refusal = none} on.submit={submit()}>
      <h2>"Measure the house"</h2>
      <SizeFields plan={plan} draft={edit @draft}/>
      <small class="muted">
        "In feet as seen from above, to a tenth. Pitches, counts and findings stay as they are."
        if has_term { " New areas can change whether the whole roof is replaced." }
      </small>
      if @refusal is some(reason) { <p class="alert danger" role="alert">{reason}</p> }
      <footer>
        <button type="button" on.click={close()}>"Cancel"</button>
        <button class="primary">"Save"</button>
      </footer>
    </form>
  </dialog.AlertDialog>
}
