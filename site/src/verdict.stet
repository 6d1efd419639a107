import ./rules/finding { Finding, Thresholds }
import ./rules/inspection { Inspection }
import ./rules/survey { Survey }

pub view Verdict(finding: Finding) {
  <span class="finding" data-finding={finding.name}>{finding.label}</span>
}

// Says why a slope has its finding.
pub fn reason(roof: Inspection, survey: Survey) -> Text {
  Thresholds { repair_from, replace_from } = roof.details.terms.thresholds
  hits = survey.count_inside(:hail).with_noun("hail hit")
  match roof.finding(survey) {
    :replace => "{hits}: at least the {replace_from} needed to replace."
    :repair =>
      "{hits}: at least the {repair_from} to repair, but under the {replace_from} to replace."
    :no_action => "{hits}: under the {repair_from} needed to repair."
    :unassessed if survey.is_too_small() => "This slope is too small for a test square."
    :unassessed => "No test square was placed."
  }
}

pub fn thresholds_text(thresholds: Thresholds) -> Text {
  "Repair from {thresholds.repair_from.with_noun("hit")}, replace from {thresholds.replace_from}"
}
