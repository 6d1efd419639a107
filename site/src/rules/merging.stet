// Which of a backup's roofs join those that are here, and under what addresses.
import ./inspection { Details, Inspection }

pub const mark = " (from backup)"

// `marked` is how many of `roofs` had their addresses marked.
pub data Additions { roofs: List<Inspection> = [], marked: Int = 0 }

pub fn additions(here: [Inspection], backup: [Inspection]) -> Additions {
  // No added roof can be taken for one that was here.
  claim every roof in result.roofs { not has_namesake(here, roof) }

  // One with no namesake here is added just as it was saved.
  claim every saved in backup {
    has_namesake(here, saved) or is_already_here(here, saved) or result.roofs.has(saved)
  }

  // Nothing comes in but the backup's own roofs, and none of those is left out.
  claim every roof in result.roofs {
    any saved in backup { only_gains_marks(saved, roof) }
  }

  claim every saved in backup {
    is_already_here(here, saved) or any roof in result.roofs { only_gains_marks(saved, roof) }
  }

  // None that's here is added again, so opening the same backup twice is harmless.
  claim result.roofs.size == backup.count(saved => not is_already_here(here, saved))

  missing = backup.filter(saved => not is_already_here(here, saved))
  Additions {
    roofs: missing.map(saved => told_apart(saved, here)),
    marked: missing.count(saved => has_namesake(here, saved)),
  }
}

// One mark may not be enough, if another version has already come from a backup.
fn told_apart(saved: Inspection, here: [Inspection]) -> Inspection {
  claim only_gains_marks(saved, result) and not has_namesake(here, result)
  claim if not has_namesake(here, saved) { result == saved }

  var roof = saved
  while has_namesake(here, roof) {
    invariant only_gains_marks(saved, roof)

    roof.details.address.add(mark)
  }

  roof
}

fn has_namesake(roofs: [Inspection], roof: Inspection) -> Bool {
  roofs.any(
    other => other.details.address == roof.details.address
      and other.details.claim_number == roof.details.claim_number
  )
}

// Marks are ignored on both sides, since a roof can gain them in another browser and then come
// back.
fn is_already_here(here: [Inspection], saved: Inspection) -> Bool {
  claim result == any roof in here { without_marks(roof) == without_marks(saved) }

  // Looking at the address first saves copying every roof.
  wanted = without_marks(saved)
  here.any(
    roof => unmarked(roof.details.address) == wanted.details.address
      and without_marks(roof) == wanted
  )
}

fn without_marks(roof: Inspection) -> Inspection {
  claim only_gains_marks(result, roof) and not result.details.address.ends_with(mark)

  Inspection {
    ..roof,
    details: Details { ..roof.details, address: unmarked(roof.details.address) },
  }
}

fn unmarked(address: Str) -> Str {
  claim address_only_gains_marks(result, address) and not result.ends_with(mark)

  var rest = address
  while rest.strip_suffix(mark) is some(shorter) {
    invariant every start: Str {
      if address_only_gains_marks(start, rest) { address_only_gains_marks(start, address) }
    }

    rest = shorter
  }

  rest
}

// Whether nothing has changed from `before` to `after`, but for any more marks on the address.
spec fn only_gains_marks(before: Inspection, after: Inspection) -> Bool {
  details = Details { ..before.details, address: after.details.address }
  after == Inspection { ..before, details }
    and address_only_gains_marks(before.details.address, after.details.address)
}

spec fn address_only_gains_marks(before: Str, after: Str) -> Bool {
  after == before
    or (after.strip_suffix(mark) is some(rest) and address_only_gains_marks(before, rest))
}
