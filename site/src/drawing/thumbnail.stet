import ../rules/finding { Finding }
import ../rules/plans { Plan }
import ./shapes { OutlineShape }

// A small picture of a roof. Its slopes are gray unless they're given `findings`.
pub view Thumbnail(plan: Plan, findings: [Finding] = []) {
  <svg viewBox="14 6 68 50" aria-hidden="true">
    for index, slope in plan.slopes() key index {
      finding = findings.get(index) else Finding.unassessed
      <g data-finding={finding.name}><OutlineShape outline={slope.outline}/></g>
    }
  </svg>
}
