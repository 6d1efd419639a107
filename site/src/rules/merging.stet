// Which of a backup's roofs join those that are here, and under what addresses.
import ./inspection { Details, Inspection }

pub const mark = " (from backup)"

// `marked` is how many of `roofs` had their addresses marked.
pub data Additions { roofs: List<Inspection> = [], marked: Int = 0 }

pub fn additions(here: [Inspection], backup: [Inspection]) -> Additions {
  // No added roof can be taken for one that was here.
  claim every roof in result.roofs { not has_namesake(here, roof) }

  // One with no namesake here is added just as it was saved.
  claim every saved in backup {
    has_namesake(here, saved) or is_already_in(here, saved) or result.roofs.has(saved)
  }

  // Nothing comes in but the backup's own roofs, and none of those is left out.
  claim every roof in result.roofs {
    any saved in backup { is_copy_of(roof, saved) }
  }

  claim every saved in backup { is_already_in(here, saved) or has_copy(result.roofs, saved) }

  // None that's here is added again, so opening the same backup twice is harmless.
  claim result.roofs.size == backup.count(saved => not is_already_in(here, saved))

  missing = backup.filter(saved => not is_already_in(here, saved))
  Additions {
    roofs: missing.map(saved => told_apart(saved, here)),
    marked: missing.count(saved => has_namesake(here, saved)),
  }
}

// One mark may not be enough, if another version has already come from a backup.
fn told_apart(saved: Inspection, here: [Inspection]) -> Inspection {
  claim is_copy_of(result, saved) and not has_namesake(here, result)
  claim if not has_namesake(here, saved) { result == saved }

  var roof = saved
  while has_namesake(here, roof) {
    invariant is_copy_of(roof, saved)

    roof.details.address.add(mark)
  }

  roof
}

fn has_namesake(roofs: [Inspection], roof: Inspection) -> Bool {
  roofs.any(
    other => other.details.address == roof.details.address
      and other.details.claim_number == roof.details.claim_number
  )
}

// Either may have more marks, since a roof can gain them in another browser and then come back.
fn is_already_in(here: [Inspection], saved: Inspection) -> Bool {
  has_copy(here, saved) or here.any(roof => is_copy_of(saved, roof))
}

fn has_copy(roofs: [Inspection], saved: Inspection) -> Bool {
  roofs.any(roof => is_copy_of(roof, saved))
}

// Whether `roof` is `saved`, with nothing changed but for any marks after its address.
fn is_copy_of(roof: Inspection, saved: Inspection) -> Bool {
  is_marked_form(roof.details.address, saved.details.address)
    and Details { ..roof.details, address: saved.details.address } == saved.details
    and roof.plan == saved.plan
    and roof.measured == saved.measured
    and roof.front == saved.front
    and roof.surveys == saved.surveys
}

fn is_marked_form(address: Str, original: Str) -> Bool {
  address == original
    or (address.strip_suffix(mark) is some(rest) and is_marked_form(rest, original))
}
