import ./rules/finding { Finding, Thresholds }
import ./rules/inspection { Inspection }
import ./rules/survey { Survey }
import ./rules/whole_roof { goes_with_rest }

// What's shown for a slope: its own finding, unless it goes with the rest of the roof. `tone` picks
// its colors in style.css.
pub table Outcome      | label: Str                  | tone: Str {
  replace              | Finding.replace.label       | "replace"
  with_rest            | "With the rest"             | "with_rest"
  repair               | Finding.repair.label        | "repair"
  no_action            | Finding.no_action.label     | "no_action"
  unassessed           | Finding.unassessed.label    | "unassessed"
  unassessed_with_rest | "Unassessed, with the rest" | "with_rest"
}

// For Inspect, where a label that wrapped would move the button that's being clicked.
pub fn Outcome.short_label(self) -> Text {
  if self is :unassessed_with_rest { Outcome.unassessed.label } else { @label }
}

pub fn outcome_of(roof: Inspection, survey: Survey) -> Outcome {
  outcome_for(roof.finding(survey), goes_with_rest(roof, survey))
}

table outcome_for(finding: Finding, is_with_rest: Bool) -> Outcome {
  :replace    | _     => :replace
  :unassessed | true  => :unassessed_with_rest
  _           | true  => :with_rest
  :repair     | false => :repair
  :no_action  | false => :no_action
  :unassessed | false => :unassessed
}

pub view Verdict(outcome: Outcome, is_short: Bool = false) {
  <span class="finding" data-finding={outcome.tone}>
    if is_short { {outcome.short_label()} } else { {outcome.label} }
  </span>
}

// Says why a slope has its outcome.
pub fn reason(roof: Inspection, survey: Survey) -> Text {
  own = own_reason(roof, survey)
  if goes_with_rest(roof, survey) { "{own} It's replaced with the rest of the roof." } else { own }
}

fn own_reason(roof: Inspection, survey: Survey) -> Text {
  Thresholds { repair_from, replace_from } = roof.details.terms.thresholds
  hits = survey.count_inside(:hail).with_noun("hail hit")
  match roof.finding(survey) {
    :replace => "{hits}: at least the {replace_from} needed to replace."
    :repair =>
      "{hits}: at least the {repair_from} to repair, but under the {replace_from} to replace."
    :no_action => "{hits}: under the {repair_from} needed to repair."
    :unassessed if survey.is_too_small() => "This slope is too small for a test square."
    :unassessed => "No test square was placed."
  }
}

pub fn thresholds_text(thresholds: Thresholds) -> Text {
  "Repair from {thresholds.repair_from.with_noun("hit")}, replace from {thresholds.replace_from}"
}
