// The form for a roof's address and its insurer's terms.
import ./form_dialog { FollowOtherTabs, FormDialog }
import ./rules/draft { Draft }
import ./rules/forms { reason_against }
import ./rules/inspection { Terms }
import ./state/roofs

// Edits the open roof's, which are `saved`.
pub view DetailsDialog(saved: Draft, on.close) {
  var draft = saved

  fn save() -> Bool {
    details = @draft.finish() catch _ { return false }
    roofs.change(roof => roof.details = copy details)
    true
  }

  <FormDialog
    title="Details and thresholds"
    is_tall={true}
    problem={reason_against(() => @draft.finish())}
    save={save}
    on.close={on.close()}
  >
    <FollowOtherTabs saved={saved} draft={edit @draft}/>
    <AddressFields draft={edit @draft}/>
    <TermsFields draft={edit @draft}/>
  </FormDialog>
}

pub view AddressFields(edit draft: Draft) {
  <label>"Address" <input value={edit @draft.address}/></label>
  <div class="fields">
    <label>"Claim number" <input value={edit @draft.claim_number}/></label>
    <label>"Inspected on" <input type="date" value={edit @draft.inspected_on}/></label>
  </div>
}

pub view TermsFields(edit draft: Draft) {
  <label>"Insurer" <input value={edit @draft.insurer}/></label>
  <div class="fields numbers">
    <label>"Hits to repair" <input inputmode="numeric" value={edit @draft.repair_from}/></label>
    <label>"Hits to replace" <input inputmode="numeric" value={edit @draft.replace_from}/></label>
    <label>"Waste, %" <input inputmode="numeric" value={edit @draft.waste}/></label>
    <label>
      "Whole roof from, %" <input inputmode="numeric" value={edit @draft.whole_roof_from}/>
    </label>
  </div>
  <EarlierTerms on.pick={@draft.use_terms(value)}/>
  <small class="muted">
    "A threshold is the fewest hail hits, in one 10 × 10 ft square, that earn that finding. "
    "Leave “Whole roof from” blank unless the insurer replaces a roof once that much of it is lost. "
    "These apply to this roof only."
  </small>
}

// One click copies an earlier roof's terms, so that an insurer's roofs are all judged alike.
view EarlierTerms(on.pick: Terms) {
  <div class="row earlier" role="group" aria-label="Terms from your roofs">
    for index, terms in roofs.terms_in_use key index {
      name = if terms.insurer.is_empty() { "Unnamed insurer" } else { terms.insurer }
      whole_roof = terms.whole_roof_from.map(term => " / whole roof from {term}%") else ""
      <button type="button" class="small" on.click={on.pick(terms)}>
        "Use {name}: {terms.thresholds.repair_from} / {terms.thresholds.replace_from} / {terms.waste}%"
        {whole_roof}
      </button>
    }
  </div>
}
