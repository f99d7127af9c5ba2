// A checkpoint takes the place of all the records before it, so it has to hold every layout.
part of journal

// Gives `put` the records that build these layouts from nothing.
fn write_checkpoint(floor: Floor, put: fn([u8])) {
  for id, layout in floor.layouts { put(bytes.encode(snapshot(id, layout))) }
}

// The changes that build a layout from nothing.
fn snapshot(id: LayoutId, layout: Layout) -> Record {
  claim is_snapshot(result.changes, id, layout)

  var changes: List<Change> = [:create(id, layout.banks)]
  for start, feeder in layout.feeders { changes.push(:assign(id, start, feeder)) }
  Record { changes }
}

// Replaying a checkpoint gives back every layout, and no other. No command calls this, which is
// here for its claim.
pub fn checkpoint_restores(floor: Floor) -> Bool {
  claim result

  var restored = Floor.new(), is_readable = true
  spec var done = 0
  write_checkpoint(floor, record => {
    invariant is_readable and has_first_layouts(restored, floor, done)

    prove done < floor.layouts.size
    spec next = floor.layouts.entry_list()[done]
    prove any changes: List<Change> {
      is_record_of(record, changes) and is_snapshot(changes, next.key, next.value)
    }

    prove is_allowed(:create(next.key, next.value.banks), restored)
    if not replay(edit restored, record) { is_readable = false }
    prove restored.layouts.get(next.key) == next.value
    spec done += 1
  })

  is_readable and restored.layouts == floor.layouts
}

// Whether these changes create a layout, and then assign each of its feeders.
spec fn is_snapshot(changes: [Change], id: LayoutId, layout: Layout) -> Bool {
  changes.size == layout.feeders.size + 1
    and changes[0] == :create(id, layout.banks)
    and every at, entry in layout.feeders.entry_list() {
      changes[at + 1] == :assign(id, entry.key, entry.value)
    }
}

// Whether `part` is a layout that has been rebuilt as far as its first `count` feeders.
spec fn has_first_feeders(part: Layout, whole: Layout, count: Int) -> Bool {
  part.banks == whole.banks
    and (every start, feeder in part.feeders { whole.feeders.get(start) == feeder })
    and every at, entry in whole.feeders.entry_list() {
      part.feeders.has(entry.key) == (at < count)
    }
}

// Whether `part` is a floor that has been rebuilt as far as its first `count` layouts.
spec fn has_first_layouts(part: Floor, whole: Floor, count: Int) -> Bool {
  (every id, layout in part.layouts { whole.layouts.get(id) == layout })
    and every at, entry in whole.layouts.entry_list() {
      part.layouts.has(entry.key) == (at < count)
    }
}
