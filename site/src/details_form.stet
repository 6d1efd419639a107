// The dialog for a roof's address and its insurer's terms.
import time
import widgets/dialog
import ./rules/finding { Threshold, Thresholds }
import ./rules/inspection { Details, Terms, Waste }
import ./state/roofs

// The form's fields, any of which may be half filled.
pub data Draft {
  address: Text = "",
  claim_number: Text = "",
  inspected_on: time.Date? = none,
  insurer: Text = "",
  repair_from: Threshold? = none,
  replace_from: Threshold? = none,
  waste: Waste? = 10,
}

pub fn Draft.of(details: Details) -> Draft {
  Details { address, claim_number, inspected_on, terms } = details
  var draft = Draft { address, claim_number, inspected_on }
  draft.use_terms(terms)
  draft
}

pub fn Draft.use_terms(edit self, terms: Terms) {
  @insurer = terms.insurer
  @repair_from = terms.thresholds.repair_from
  @replace_from = terms.thresholds.replace_from
  @waste = terms.waste
}

table Problem  | message: Str {
  no_address   | "Enter the roof's address."
  no_date      | "Enter the date of the inspection."
  no_threshold | "Enter both of the insurer's thresholds."
  crossed      | "The threshold to repair can't be above the one to replace."
  no_waste     | "Enter the waste, even if it's 0."
}

fn Draft.finish(self) -> Details {
  if @address.is_blank() { fail Problem.no_address }
  inspected_on = @inspected_on else fail Problem.no_date
  repair_from = @repair_from else fail Problem.no_threshold
  replace_from = @replace_from else fail Problem.no_threshold
  if repair_from > replace_from { fail Problem.crossed }
  waste = @waste else fail Problem.no_waste

  thresholds = Thresholds { repair_from, replace_from }
  terms = Terms { insurer: @insurer.trim(), thresholds, waste }
  Details { address: @address.trim(), claim_number: @claim_number.trim(), inspected_on, terms }
}

fn Draft.problem(self) -> Problem? {
  _ = @finish() catch found { return found }
  none
}

// `children` are any more fields about the roof.
pub view DetailsDialog(
  title: Str,
  accept: Str,
  start: Draft,
  children: view(),
  on.save: Details,
  on.close,
) {
  var draft = start
  var has_tried = false

  fn submit() {
    @has_tried = true
    details = @draft.finish() catch _ { return }
    on.save(details)
    on.close()
  }

  <dialog.AlertDialog class="details" aria-label={title} on.close={on.close()}>
    <form autocomplete="off" on.submit={submit()}>
      <h2>{title}</h2>
      <label>"Address" <input value={edit @draft.address}/></label>
      <div class="fields">
        <label>"Claim number" <input value={edit @draft.claim_number}/></label>
        <label>"Inspected on" <input type="date" value={edit @draft.inspected_on}/></label>
      </div>
      children()
      <TermsFields draft={edit @draft}/>
      if @has_tried and @draft.problem() is some(problem) {
        <p class="alert danger" role="alert">{problem.message}</p>
      }
      <footer>
        <button type="button" on.click={on.close()}>"Cancel"</button>
        <button class="primary">{accept}</button>
      </footer>
    </form>
  </dialog.AlertDialog>
}

view TermsFields(edit draft: Draft) {
  <label>"Insurer" <input value={edit @draft.insurer}/></label>
  <div class="fields">
    <label>"Hits to repair" <input inputmode="numeric" value={edit @draft.repair_from}/></label>
    <label>"Hits to replace" <input inputmode="numeric" value={edit @draft.replace_from}/></label>
    <label>"Waste, %" <input inputmode="numeric" value={edit @draft.waste}/></label>
  </div>
  <EarlierTerms on.pick={@draft.use_terms(value)}/>
  <small class="muted">
    "A threshold is the fewest hail hits, in one 10 × 10 ft square, that earn that finding. "
    "These apply to this roof only."
  </small>
}

// One click copies an earlier roof's terms, so that an insurer's roofs are all judged alike.
view EarlierTerms(on.pick: Terms) {
  <div class="row earlier" role="group" aria-label="Terms from your roofs">
    for index, terms in roofs.terms_in_use key index {
      name = if terms.insurer.is_empty() { "Unnamed insurer" } else { terms.insurer }
      <button type="button" class="small" on.click={on.pick(terms)}>
        "Use {name}: {terms.thresholds.repair_from} / {terms.thresholds.replace_from} / {terms.waste}%"
      </button>
    }
  </div>
}
