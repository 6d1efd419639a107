// The dialog for a roof's address and its insurer's terms.
import widgets/dialog
import ./rules/draft { Draft }
import ./rules/forms { reason_against }
import ./rules/inspection { Details, Terms }
import ./state/roofs
import ./state/taps

// `children` are any more fields about the roof, and `other_problem` is what's wrong with those.
pub view DetailsDialog(
  title: Str,
  accept: Str,
  start: Draft,
  other_problem: Text? = none,
  children: view(),
  on.save: Details,
  on.close,
) {
  var draft = start
  var last_start = start
  var has_tried = false

  live problem = reason_against(() => @draft.finish()) else other_problem

  // Otherwise, saving would put back what another tab has changed since the form was opened.
  task follow_other_tabs {
    restart on start

    @draft.follow(@last_start, start)
    @last_start = start
  }

  fn submit() {
    @has_tried = true
    details = @draft.finish() catch _ { return }
    if other_problem is not none { return }
    on.save(details)
    close()
  }

  fn close() {
    taps.pause()
    on.close()
  }

  <dialog.AlertDialog class="details" aria-label={title} on.close={close()}>
    <form autocomplete="off" on.submit={submit()}>
      <h2>{title}</h2>
      <label>"Address" <input value={edit @draft.address}/></label>
      <div class="fields">
        <label>"Claim number" <input value={edit @draft.claim_number}/></label>
        <label>"Inspected on" <input type="date" value={edit @draft.inspected_on}/></label>
      </div>
      children()
      <TermsFields draft={edit @draft}/>
      if @has_tried and @problem is some(problem) {
        <p class="alert danger" role="alert">{problem}</p>
      }
      <footer>
        <button type="button" on.click={close()}>"Cancel"</button>
        <button class="primary">{accept}</button>
      </footer>
    </form>
  </dialog.AlertDialog>
}

view TermsFields(edit draft: Draft) {
  <label>"Insurer" <input value={edit @draft.insurer}/></label>
  <div class="fields numbers">
    <label>"Hits to repair" <input inputmode="numeric" value={edit @draft.repair_from}/></label>
    <label>"Hits to replace" <input inputmode="numeric" value={edit @draft.replace_from}/></label>
    <label>"Waste, %" <input inputmode="numeric" value={edit @draft.waste}/></label>
    <label>
      "Whole roof from, %" <input inputmode="numeric" value={edit @draft.whole_roof_from}/>
    </label>
  </div>
  <EarlierTerms on.pick={@draft.use_terms(value)}/>
  <small class="muted">
    "A threshold is the fewest hail hits, in one 10 × 10 ft square, that earn that finding. "
    "Leave “Whole roof from” blank unless the insurer replaces a roof once that much of it is lost. "
    "These apply to this roof only."
  </small>
}

// One click copies an earlier roof's terms, so that an insurer's roofs are all judged alike.
view EarlierTerms(on.pick: Terms) {
  <div class="row earlier" role="group" aria-label="Terms from your roofs">
    for index, terms in roofs.terms_in_use key index {
      name = if terms.insurer.is_empty() { "Unnamed insurer" } else { terms.insurer }
      whole_roof = terms.whole_roof_from.map(term => " / whole roof from {term}%") else ""
      <button type="button" class="small" on.click={on.pick(terms)}>
        "Use {name}: {terms.thresholds.repair_from} / {terms.thresholds.replace_from} / {terms.waste}%"
        {whole_roof}
      </button>
    }
  </div>
}
