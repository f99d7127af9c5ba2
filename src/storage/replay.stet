// Turns a saved record back into the changes that it made.
part of journal

// A saved change goes through the same rules as a new one, so no file can yield a bad layout.
fn replay(edit floor: Floor, saved: [u8]) -> Bool {
  // A command's record has the effect that the command had.
  claim every change: Change {
    if is_record_of(saved, [change]) {
      result == is_allowed(change, old floor) and (not result or is_made(change, old floor, floor))
    }
  }

  // A checkpoint's record gives back its layout.
  claim every changes: List<Change>, id: LayoutId, layout: Layout {
    if is_record_of(saved, changes)
        and is_snapshot(changes, id, layout)
        and is_allowed(:create(id, layout.banks), old floor) {
      result and floor.layouts.get(id) == layout and differs_only_in(id, old floor, floor)
    }
  }

  record = bytes.try_decode<Record>(saved) else return false
  for at, change in record.changes {
    invariant if at == 0 { identical(floor, old floor) }
    invariant if at == 1 {
      is_allowed(record.changes[0], old floor) and is_made(record.changes[0], old floor, floor)
    }

    invariant every id: LayoutId, layout: Layout {
      if at > 0
          and is_snapshot(record.changes, id, layout)
          and is_allowed(:create(id, layout.banks), old floor) {
        differs_only_in(id, old floor, floor)
          and floor.layouts.get(id) is some(part)
          and has_first_feeders(part, layout, at - 1)
      }
    }

    floor.apply(change) catch _ { return false }
  }

  true
}
