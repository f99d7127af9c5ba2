import system { FakeDisk }
import rules/slots { Feeder, Positive, Slot }

with Fs, Disk, FileInfo, FileControl = FakeDisk.new()

const radio = LayoutId { machine: "M1", product: "radio" }

fn assign(number: Positive) -> Change {
  :assign(radio, Slot { bank: 1, number }, Feeder { reel: "A", width: :double })
}

// Opens an edit, and tries each change in it.
fn edit_with(changes: [Change]) -> Edit {
  var open = begin("data", may_start: true)
  for change in changes {
    open.apply(change) catch _ {}
  }

  open
}

test "a committed edit is read back, without the changes that were refused" {
  edit_with([:create(radio, [4]), assign(1), assign(2)]).commit()
  edit_with([assign(3)]).commit()
  expect read("data").layout(radio).feeders.keys().map(slot => slot.number) == [1, 3]
}

test "a canceled edit leaves no trace" {
  edit_with([:create(radio, [4])]).commit()
  edit_with([assign(1)]).cancel()
  expect read("data").layout(radio).feeders.is_empty()
}

test "a missing or empty folder has no journal, and nor has one where nothing was committed" {
  expect read("data") fails NoJournal {}
  io.make_folders("data")
  expect read("data") fails NoJournal {}
  edit_with([:create(radio, [4])]).cancel()
  expect read("data") fails NoJournal {}
}

test "a first change that stopped short of its receipt has started a journal" {
  edit_with([:create(radio, [4])]).commit()
  receipt.save(HeldFolder.wait_for("data"), receipt.blank)
  expect read("data").layouts.has(radio)
}

test "a record of changes is never skipped as a stamp" (changes: List<Change>, stamp: Stamp) {
  expect not receipt.is_stamp(bytes.encode(Record { changes }))
  expect receipt.is_stamp(bytes.encode(stamp))
}

test "a record that breaks the rules isn't replayed" {
  var floor = Floor.new()
  expect not replay(edit floor, "not a record")
  expect not replay(edit floor, bytes.encode(Record { changes: [:create(radio, [4]), assign(4)] }))
}

test "a journal with a record that breaks the rules is damaged, and isn't read without it" {
  edit_with([:create(radio, [4])]).commit()
  var log = wal.open_blocking("data", journal_name, _ => true)
  log.append(bytes.encode(Record { changes: [assign(4)] }))
  _ = take log

  expect read("data") fails error.Error { cause: :damaged, .. }
}

test "checkpoints keep the files small, and every layout as it was" {
  sister = LayoutId { machine: "M2", product: "radio" }
  emptied = LayoutId { machine: "M3", product: "clock" }
  edit_with([:create(radio, [6, 2]), assign(1), assign(5), :create(emptied, [9])]).commit()
  edit_with([:copy_to(sister, radio, false), assign(3)]).commit()
  before = read("data")

  // These come to a megabyte of records.
  spare = Slot { bank: 1, number: 1 }
  feeder = Feeder { reel: "x".repeat(10_000), width: :single }
  for _ in 0..100 {
    edit_with([:assign(emptied, spare, feeder), :remove(emptied, spare)]).commit()
  }

  expect read("data").layouts == before.layouts
  expect Fs.files.values().sum(file => file.size) < 200_000
}
