import icons { Icon }
import ../details_form { AddressFields, TermsFields }
import ../drawing/thumbnail { Thumbnail }
import ../form_dialog { FormDialog }
import ../rules/draft { Draft }
import ../rules/forms { reason_against }
import ../rules/inspection { Details, Inspection }
import ../rules/measurements { Measurements }
import ../rules/plans { Plan }
import ../rules/size_draft { SizeDraft }
import ../size_fields { SizeFields }
import ../state/roofs
import ../state/screens

pub view NewRoofButton() {
  var is_open = false

  // The form starts over each time, but for its drawing.
  var plan = Plan.gable

  <button aria-label="New roof" on.click={@is_open = true}>
    <Icon name={icons.plus}/>
    <span class="wide-only">"New roof"</span>
  </button>
  if @is_open {
    <NewRoofDialog plan={edit @plan} on.close={@is_open = false}/>
  }
}

view NewRoofDialog(edit plan: Plan, on.close) {
  var draft = Draft { inspected_on: roofs.today() }
  var size = SizeDraft {}

  fn finish() -> (Details, Measurements?) { (@draft.finish(), @size.finish(@plan)) }

  fn start() -> Bool {
    (details, measured) = finish() catch _ { return false }
    screens.inspect(roofs.add(Inspection(details, @plan, measured: measured)))
    true
  }

  <FormDialog
    title="New roof"
    accept="Start inspecting"
    is_tall={true}
    problem={reason_against(() => finish())}
    save={start}
    on.close={on.close()}
  >
    <AddressFields draft={edit @draft}/>
    <div class="plans" role="group" aria-label="Drawing">
      for choice in Plan.all {
        <button
          type="button"
          class="plain"
          aria-pressed={choice == @plan}
          on.click={@plan = choice}
        >
          <Thumbnail plan={choice}/>
          {choice.label}
        </button>
      }
    </div>
    <SizeFields plan={@plan} draft={edit @size}/>
    <small class="muted">
      "In feet as seen from above, to a tenth. Leave them all blank to measure later."
    </small>
    <TermsFields draft={edit @draft}/>
  </FormDialog>
}
