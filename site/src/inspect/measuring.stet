// Measuring a roof that has been started, or correcting its measurements.
import icons { Icon }
import ../form_dialog { FollowOtherTabs, FormDialog }
import ../rules/forms { Refused }
import ../rules/inspection { Inspection, NoRoom }
import ../rules/plans { Plan }
import ../rules/size_draft { SizeDraft }
import ../size_fields { SizeFields }
import ../state/editor

pub view MeasureButton(roof: Inspection) {
  var is_open = false

  <button on.click={@is_open = true}><Icon name={icons.ruler}/>"Measure"</button>
  if @is_open {
    <MeasureDialog
      plan={roof.plan}
      saved={SizeDraft.of(roof.measured)}
      has_term={roof.details.terms.whole_roof_from is not none}
      on.close={@is_open = false}
    />
  }
}

view MeasureDialog(plan: Plan, saved: SizeDraft, has_term: Bool, on.close) {
  var draft = saved

  // Only saving shows whether the squares have room. So unlike the other forms, this one doesn't
  // check again as she types, but drops what it said.
  var refusal: Text? = none

  fn save() -> Bool {
    measure() catch error {
      @refusal = match error {
        Refused(refused) => refused.reason
        NoRoom(cramped) => "Nothing was changed, since a test square would have no room on: {cramped.slopes.join(", ")}."
      }

      return false
    }

    true
  }

  fn measure() {
    if @draft.finish(plan) is some(size) { return editor.measure(size) }
    if saved != SizeDraft {} {
      fail Refused {
        reason: "Fill in the measurements. Only Undo returns a roof to the sample house.",
      }
    }
  }

  <FormDialog
    title="Measure the house"
    problem={@refusal}
    save={save}
    on.input={@refusal = none}
    on.close={on.close()}
  >
    <FollowOtherTabs saved={saved} draft={edit @draft}/>
    <SizeFields plan={plan} draft={edit @draft}/>
    <small class="muted">
      "In feet as seen from above, to a tenth. Pitches, counts and findings stay as they are."
      if has_term { " New areas can change whether the whole roof is replaced." }
    </small>
  </FormDialog>
}
