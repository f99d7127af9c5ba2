// Keeps the layouts in a folder, as a journal of the changes that made them. Each record holds one
// whole edit, and a record that a crash cut short is dropped, so an edit is never half saved.
pub module

part checkpoint, replay

import bytes { Bytes }
import error
import io
import rules/floor { Change, Floor, LayoutId, differs_only_in, is_allowed, is_made }
import rules/layout { Layout }
import server/wal
import ./held_folder { HeldFolder }
import ./receipt { Stamp }

const journal_name = "layouts"
const log_files: List<Text> = ["{journal_name}.0", "{journal_name}.1"]

// Every run replays the journal, so it's compacted after a few hundred changes.
pub const checkpoint_bytes = 16 * 1024

data Record { changes: List<Change> }

Record is Bytes { is_saved = true }

// Whether `saved` is a record of just these changes, in this order.
pub spec fn is_record_of(saved: [u8], changes: List<Change>) -> Bool {
  bytes.spells(saved, Record { changes })
}

// An open edit. Its changes are tried on a draft, which nobody else sees unless it's committed.
// Other edits and reads of the folder wait until it's finished.
pub unique type Edit {
  log: wal.BlockingLog,
  folder: HeldFolder,
  stamp: Stamp,  // of the records that the log has
  pub readonly draft: Floor,
  pub readonly changes: List<Change> = [],
} must finish

// The disk failed in such a way that the next run may find the edit, whole, or may not.
pub data InDoubt { cause: error.Error }

// The folder is missing, or is there without a journal.
pub data NoJournal {}

// Opens an edit of the layouts in the folder at `path`. If `may_start`, a missing folder or
// journal is made.
pub fn begin(path: Path, may_start: Bool) -> Edit {
  if may_start { io.make_folders(path) } else if not exists(path) { fail NoJournal {} }
  folder = HeldFolder.wait_for(path)
  (log, stamp, draft) = folder.blaming_replacement(() => recover(folder, may_start))
  Edit { log, folder, stamp, draft }
}

// Checks the log against the receipt, opens it, and finishes what a crashed run left undone.
fn recover(folder: HeldFolder, may_start: Bool) -> (wal.BlockingLog, Stamp, Floor) {
  if not has_journal(folder.files.list_names()) {
    if not may_start { fail NoJournal {} }
    receipt.save(folder, receipt.blank)
  }

  finished = receipt.load(folder)
  found = check_log(folder, finished else receipt.blank)

  // A first change that failed has started nothing. An older journal with no records may be one
  // whose layouts were all deleted, but it has no receipt.
  if finished == receipt.blank and found == receipt.blank and not may_start { fail NoJournal {} }

  (log, stamp, floor) = replay_log(folder)

  // The log needs room for a copy of itself to make sure of what a failed run left. Without it the
  // layouts can still be read, so that a full disk doesn't stop the line.
  if not log.is_ok() {
    Log.line(
      "journal: disk full, so an earlier failed change may show now and be gone after a power cut"
    )
  } else if finished is some(behind) and behind != stamp {
    // A run stopped short of its receipt. Its change shows from now on, so it mustn't be lost.
    receipt.save(folder, stamp) catch e {
      Log.line("journal: a loss of the last change wouldn't be noticed: {e}")
    }
  }

  (log, stamp, floor)
}

// Returns the stamp of the log's records, and fails unless they go at least as far as `finished`.
// This only reads, whereas opening a damaged log would cut off what's left of its end. It finds no
// records if either of the log's files is missing, though the log may still open with the other's.
fn check_log(folder: HeldFolder, finished: Stamp) -> Stamp {
  var stamp = receipt.blank, has_finished = finished == receipt.blank
  wal.read(folder.path, journal_name, record => {
    stamp = stamp.after(record)
    if stamp == finished { has_finished = true }
    true
  }) catch error.Error { cause: :missing, .. } {}

  if not has_finished {
    fail error.new_with_cause(500, "the log has lost its end", :damaged)
  }

  stamp
}

// Opens the log, and returns it with the stamp and the layouts of the very records that it holds.
fn replay_log(folder: HeldFolder) -> (wal.BlockingLog, Stamp, Floor) {
  had = folder.files.list_names()
  var stamp = receipt.blank, floor = Floor.new()

  // The log can only be opened by its path, and makes a new folder if there's none there.
  folder.check_in_place()
  log = wal.open_blocking(folder.path, journal_name, record => {
    stamp = stamp.after(record)
    receipt.is_stamp(record) or replay(edit floor, record)
  }) catch e {
    // The log makes a missing file anew before it finds that it can't do without the old one.
    if e.cause is :damaged {
      for name in log_files {
        if not had.has(name) and folder.files.stat(name) is some(made) and made.size == 0 {
          folder.files.remove(name)
        }
      }
    }

    fail e
  }

  // From here on the log keeps to its open files, which have to be those beside the receipt.
  folder.check_in_place()
  (log, stamp, floor)
}

// Adds a change to the edit, unless the rules refuse it.
pub fn Edit.apply(edit self, take change: Change) {
  claim @changes == if succeeds { old @changes + [old change] } else { old @changes }
  claim succeeds
    == (is_allowed(old change, old @draft) and (old @draft).may_be_named((old change).target()))
  claim if succeeds {
    is_made(old change, old @draft, @draft)
  } else {
    identical(@draft, old @draft)
  }

  // Whatever the change, no name comes in that looks like one in use.
  claim every id, _ in @draft.layouts { (old @draft).may_be_named(id) }

  @draft.check_spelling(change)
  @draft.apply(change)
  @changes.push(change)
}

// Whether the log has confirmed a record, and a receipt has been saved since.
pub spec fn is_confirmed() -> Bool {
  wal.BlockingLog.append returned _
    and after wal.BlockingLog.append(_, _) returned _ { receipt.save returned _ }
}

// Returns once the edit's changes are safe on disk, and their loss would be noticed.
pub fn Edit.commit(take self) {
  claim succeeds == is_confirmed()

  // The receipt is for this record, and never gets ahead of the log.
  claim before receipt.save(_, named) {
    any wal.BlockingLog.append(_, saved) returned _ { named == (old @stamp).after(saved) }
  }

  // The whole edit goes in one record, which is what makes it all or nothing.
  claim before wal.BlockingLog.append(_, saved) { is_record_of(saved, old @changes) }
  claim wal.BlockingLog.append.calls.size <= 1

  // A failure that isn't in doubt left nothing in the journal.
  claim if fails error.Error(_) {
    any wal.BlockingLog.append failed e { e.had_no_effect() }
  }

  // The draft reaches a checkpoint only after its changes have been journaled. The checkpoint drops
  // the record that the old receipt named, so it waits for the new one too.
  claim before wal.BlockingLog.checkpoint_if_due(_, _) { is_confirmed() }
  claim before write_checkpoint(floor, _) { identical(floor, old @draft) }

  Edit { log, folder, stamp, draft, changes } = take self
  var open_log = log
  record = bytes.encode(Record { changes })
  open_log.append(record) catch e {
    if e.had_no_effect() { fail e }
    fail InDoubt { cause: e }
  }

  finished = stamp.after(record)
  receipt.save(folder, finished) catch e { fail InDoubt { cause: e.error() } }

  open_log.set_checkpoint_size(checkpoint_bytes)
  open_log.checkpoint_if_due(put => {
    write_checkpoint(draft, put)
    put(bytes.encode(finished))
  })

  close(open_log, folder)
}

pub fn Edit.cancel(take self) uses nothing {
  Edit { log, folder, .. } = take self
  close(log, folder)
}

// The log goes first, or the next run could get the lock and find the log still open.
fn close(take log: wal.BlockingLog, take folder: HeldFolder) {
  _ = take log
  _ = take folder
}

// Whether any edit has been begun in `folder`. Fails if it's a file, or a link that leads nowhere.
fn exists(folder: Path) -> Bool {
  // This is asked first, since another run may make the folder just after the listing has failed.
  has_entry = io.exists(folder)
  names = io.list_names(folder) catch e {
    if e.reason is :missing and not has_entry { return false }
    fail e
  }

  has_journal(names)
}

// A journal is three files, and if some have been lost, that's for `begin` to report.
fn has_journal(names: [Text]) -> Bool {
  log_files.any(name => names.has(name)) or names.has(receipt.file_name)
}

// Returns the layouts as the last committed edit left them.
//
// This opens the journal as an edit does, which syncs any record that a killed run left behind, or
// warns that it can't. With just `wal.read`, a power cut could silently take back a printed sheet.
pub fn read(path: Path) -> Floor {
  Edit { log, folder, draft, .. } = begin(path, may_start: false)
  close(log, folder)
  draft
}
