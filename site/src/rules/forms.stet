// What the drafts of the forms have in common.

// A form's fields, while they're being typed.
pub trait FormDraft {
  // Takes in a change to what's saved, in each field that the adjuster hasn't changed here.
  follow(edit self, before: Self, after: Self) uses nothing
}

// `reason` is the sentence that the form shows.
pub data Refused { reason: Text }

pub fn reason_against<T>(attempt: fn() -> T fails Refused) -> Text? {
  _ = attempt() catch refused { return refused.reason }
  none
}
