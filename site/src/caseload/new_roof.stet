import icons { Icon }
import ../details_form { DetailsDialog }
import ../rules/draft { Draft }
import ../drawing/thumbnail { Thumbnail }
import ../rules/inspection { Details, Inspection }
import ../rules/plans { Plan }
import ../state/roofs
import ../state/screens

pub view NewRoofButton() {
  var draft: Draft? = none
  var plan = Plan.gable

  fn start(details: Details) { screens.inspect(roofs.add(Inspection(details, @plan))) }

  <button aria-label="New roof" on.click={@draft = Draft { inspected_on: roofs.today() }}>
    <Icon name={icons.plus}/>
    <span class="wide-only">"New roof"</span>
  </button>
  if @draft is some(draft) {
    <DetailsDialog
      title="New roof"
      accept="Start inspecting"
      start={draft}
      on.save={start(value)}
      on.close={@draft = none}
    >
      <div class="plans" role="group" aria-label="Drawing">
        for choice in Plan.all {
          <button
            type="button"
            class="plain"
            aria-pressed={choice == @plan}
            on.click={@plan = choice}
          >
            <Thumbnail plan={choice}/>
            {choice.label}
          </button>
        }
      </div>
    </DetailsDialog>
  }
}
