// What the drafts of the forms have in common.

// `reason` is the sentence that the form shows.
pub data Refused { reason: Text }

pub fn reason_against<T>(attempt: fn() -> T fails Refused) -> Text? {
  _ = attempt() catch refused { return refused.reason }
  none
}
