import system { FakeDisk }
import rules/floor { LayoutId }
import rules/slots { Feeder, Positive, Slot }

with Fs, Disk, FileInfo, FileControl = FakeDisk.new()

const radio = LayoutId { machine: "M1", product: "radio" }

fn assign(number: Positive) -> Change {
  :assign(radio, Slot { bank: 1, number }, Feeder { reel: "A", width: :double })
}

// Opens an edit, and tries each change in it.
fn edit_with(changes: [Change]) -> Edit {
  var open = begin("data")
  for change in changes {
    open.apply(change) catch _ {}
  }

  open
}

test "a committed edit is read back, without the changes that were refused" {
  edit_with([:create(radio, [4]), assign(1), assign(2)]).commit()
  edit_with([assign(3)]).commit()
  expect read("data").layout(radio).feeders.keys().map(slot => slot.number) == [1, 3]
}

test "a canceled edit leaves no trace" {
  edit_with([:create(radio, [4])]).commit()
  edit_with([assign(1)]).cancel()
  expect read("data").layout(radio).feeders.is_empty()
}

test "a missing or empty folder has no layouts" {
  expect read("data").layouts.is_empty()
  io.make_folders("data")
  expect read("data").layouts.is_empty()
}

test "a record that breaks the rules isn't replayed" {
  var floor = Floor.new()
  expect not replay(edit floor, "not a record")
  expect not replay(edit floor, bytes.encode(Record { changes: [:create(radio, [4]), assign(4)] }))
}
