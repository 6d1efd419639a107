import icons { Icon }
import ../details_form { DetailsDialog }
import ../rules/draft { Draft }
import ../drawing/thumbnail { Thumbnail }
import ../rules/forms { reason_against }
import ../rules/inspection { Details, Inspection }
import ../rules/plans { Plan }
import ../rules/size_draft { SizeDraft }
import ../size_fields { SizeFields }
import ../state/roofs
import ../state/screens

pub view NewRoofButton() {
  var draft: Draft? = none
  var plan = Plan.gable
  var size = SizeDraft {}

  fn open_form() {
    @draft = Draft { inspected_on: roofs.today() }
    @size = SizeDraft {}
  }

  fn start(details: Details) {
    measured = @size.finish(@plan) catch _ { panic("the form has checked the measurements") }
    screens.inspect(roofs.add(Inspection(details, @plan, measured: measured)))
  }

  <button aria-label="New roof" on.click={open_form()}>
    <Icon name={icons.plus}/>
    <span class="wide-only">"New roof"</span>
  </button>
  if @draft is some(draft) {
    <DetailsDialog
      title="New roof"
      accept="Start inspecting"
      start={draft}
      other_problem={reason_against(() => @size.finish(@plan))}
      on.save={start(value)}
      on.close={@draft = none}
    >
      <div class="plans" role="group" aria-label="Drawing">
        for choice in Plan.all {
          <button
            type="button"
            class="plain"
            aria-pressed={choice == @plan}
            on.click={@plan = choice}
          >
            <Thumbnail plan={choice}/>
            {choice.label}
          </button>
        }
      </div>
      <SizeFields plan={@plan} draft={edit @size}/>
      <small class="muted">
        "In feet as seen from above, to a tenth. Leave them all blank to measure later."
      </small>
    </DetailsDialog>
  }
}
