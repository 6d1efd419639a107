import ./rules/inspection { Inspection }
import ./rules/whole_roof { is_replaced_whole, loss_of }

// How the share of a roof that's lost stands against the insurer's term, if there is one.
pub view Share(roof: Inspection) {
  term = roof.details.terms.whole_roof_from else return
  is_whole = is_replaced_whole(roof)

  <p id="share" data-finding={if is_whole { "replace" } else { none }} role="status">
    if loss_of(roof) is some(loss) {
      <strong>
        if is_whole { "The whole roof is replaced." } else { "Each slope is judged by itself." }
      </strong>
      " {loss.percent()}% is lost ({loss.lost.with_commas()} of {loss.out_of.with_commas()} sq ft), "
      "{if is_whole { "at least" } else { "under" }} the {term}% needed for a whole roof."
    } else {
      unpitched = roof.surveys.count(it => it.pitch is none).with_noun("slope has", "slopes have")
      <strong>"The share that's lost isn't known."</strong>
      " A whole roof needs {term}%, and {unpitched} no pitch yet."
    }
  </p>
}
