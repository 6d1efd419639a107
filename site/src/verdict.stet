import ./rules/finding { Finding }

pub view Verdict(finding: Finding) {
  <span class="finding" data-finding={finding.name}>{finding.label}</span>
}
