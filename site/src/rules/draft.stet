// A roof's details and its insurer's terms, while they're being typed.
import time
import ./finding { Threshold, Thresholds }
import ./forms { FormDraft, Refused }
import ./inspection { Details, Terms, Waste, WholeRoofTerm }

// The form's fields, any of which may be half filled.
pub data Draft {
  address: Text = "",
  claim_number: Text = "",
  inspected_on: time.Date? = none,
  insurer: Text = "",
  repair_from: Threshold? = none,
  replace_from: Threshold? = none,
  waste: Waste? = 10,
  // This is text, since a field that's tied to a number would give none for a mistake, as for a
  // blank.
  whole_roof_from: Text = "",
}

pub spec fn Draft.has_numbers_of(self, terms: Terms) -> Bool {
  @repair_from == terms.thresholds.repair_from
    and @replace_from == terms.thresholds.replace_from
    and @waste == terms.waste
    and if terms.whole_roof_from is some(term) {
      @whole_roof_from.trim().to_int() == term
    } else {
      @whole_roof_from.is_blank()
    }
}

pub fn Draft.of(details: Details) -> Draft {
  claim result.has_numbers_of(details.terms)

  Details { address, claim_number, inspected_on, terms } = details
  var draft = Draft { address, claim_number, inspected_on }
  draft.use_terms(terms)
  draft
}

pub fn Draft.use_terms(edit self, terms: Terms) {
  claim @has_numbers_of(terms)

  @insurer = terms.insurer
  @repair_from = terms.thresholds.repair_from
  @replace_from = terms.thresholds.replace_from
  @waste = terms.waste
  @whole_roof_from = terms.whole_roof_from.map(term => "{term}") else ""
}

pub Draft is FormDraft {
  fn follow(edit self, before: Draft, after: Draft) {
    // An untouched form catches up in every field, and with nothing to take in, none is changed.
    claim if old self == before { self == after }
    claim if before == after { self == old self }

    if @address == before.address { @address = after.address }
    if @claim_number == before.claim_number { @claim_number = after.claim_number }
    if @inspected_on == before.inspected_on { @inspected_on = after.inspected_on }
    if @insurer == before.insurer { @insurer = after.insurer }
    if @repair_from == before.repair_from { @repair_from = after.repair_from }
    if @replace_from == before.replace_from { @replace_from = after.replace_from }
    if @waste == before.waste { @waste = after.waste }
    if @whole_roof_from == before.whole_roof_from { @whole_roof_from = after.whole_roof_from }
  }
}

pub fn Draft.finish(self) -> Details {
  // No number is assumed, swapped or put right. Each is the one that the adjuster entered.
  claim if succeeds {
    @has_numbers_of(result.terms) and @inspected_on == result.inspected_on
  }

  spec are_in_order = @repair_from is some(low) and @replace_from is some(high) and low <= high
  spec has_the_rest = not @address.is_blank() and @inspected_on is not none and @waste is not none
  spec is_term_allowed = @whole_roof_from.is_blank()
    or (@whole_roof_from.trim().to_int() is some(term) and 1 <= term <= 100)
  claim succeeds == (are_in_order and has_the_rest and is_term_allowed)

  if @address.is_blank() { fail Refused { reason: "Enter the roof's address." } }
  inspected_on = @inspected_on else fail Refused { reason: "Enter the date of the inspection." }
  (some(repair_from), some(replace_from)) = (@repair_from, @replace_from)
    else fail Refused { reason: "Enter both of the insurer's thresholds." }
  if repair_from > replace_from {
    fail Refused { reason: "The threshold to repair can't be above the one to replace." }
  }

  waste = @waste else fail Refused { reason: "Enter the waste, even if it's 0." }
  whole_roof_from = parse_term(@whole_roof_from)
  if whole_roof_from is none and not @whole_roof_from.is_blank() {
    fail Refused { reason: "“Whole roof from” has to be a whole number from 1 to 100, or blank." }
  }

  thresholds = Thresholds { repair_from, replace_from }
  terms = Terms { insurer: @insurer.trim(), thresholds, waste, whole_roof_from }
  Details { address: @address.trim(), claim_number: @claim_number.trim(), inspected_on, terms }
}

fn parse_term(text: Str) -> WholeRoofTerm? { WholeRoofTerm.of(try text.trim().to_int()) }
