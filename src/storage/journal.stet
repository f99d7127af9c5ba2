// Keeps the layouts in a folder, as a journal of the changes that made them. Each record holds one
// whole edit, and a record that a crash cut short is dropped, so an edit is never half saved.
//
// This file has edits, and opening.stet has `begin`, which opens one.
pub module

part checkpoint, opening, replay

import bytes { Bytes }
import error
import io
import rules/floor { Change, Floor, LayoutId, differs_only_in, is_allowed, is_made }
import rules/layout { Layout }
import server/wal
import ./held_folder { HeldFolder }
import ./receipt { Stamp }

const journal_name = "layouts"
const log_files: List<Text> = ["{journal_name}.0", "{journal_name}.1"]

// Every run replays the journal, so it's compacted after a few hundred changes.
pub const checkpoint_bytes = 16 * 1024

data Record { changes: List<Change> }

Record is Bytes { is_saved = true }

// Whether `saved` is a record of just these changes, in this order.
pub spec fn is_record_of(saved: [u8], changes: List<Change>) -> Bool {
  bytes.spells(saved, Record { changes })
}

// An open edit. Its changes are tried on a draft, which nobody else sees unless it's committed.
// Other edits and reads of the folder wait until it's finished.
pub unique type Edit {
  log: wal.BlockingLog,
  folder: HeldFolder,
  stamp: Stamp,  // of the records that the log has
  pub readonly draft: Floor,
  pub readonly changes: List<Change> = [],
} must finish

// The disk failed in such a way that the next run may find the edit, whole, or may not.
pub data InDoubt { cause: error.Error }

// Adds a change to the edit, unless the rules refuse it.
pub fn Edit.apply(edit self, take change: Change) {
  claim @changes == if succeeds { old @changes + [old change] } else { old @changes }
  claim succeeds
    == (is_allowed(old change, old @draft) and (old @draft).may_be_named((old change).target()))
  claim if succeeds {
    is_made(old change, old @draft, @draft)
  } else {
    identical(@draft, old @draft)
  }

  // Whatever the change, no name comes in that looks like one in use.
  claim every id, _ in @draft.layouts { (old @draft).may_be_named(id) }

  @draft.check_spelling(change)
  @draft.apply(change)
  @changes.push(change)
}

// Whether the log has confirmed a record, and a receipt has been saved since.
pub spec fn is_confirmed() -> Bool {
  wal.BlockingLog.append returned _
    and after wal.BlockingLog.append(_, _) returned _ { receipt.save returned _ }
}

// Returns once the edit's changes are safe on disk, and their loss would be noticed.
pub fn Edit.commit(take self) {
  claim succeeds == is_confirmed()

  // The receipt is for this record, and never gets ahead of the log.
  claim before receipt.save(_, named) {
    any wal.BlockingLog.append(_, saved) returned _ { named == (old @stamp).after(saved) }
  }

  // The whole edit goes in one record, which is what makes it all or nothing.
  claim before wal.BlockingLog.append(_, saved) { is_record_of(saved, old @changes) }
  claim wal.BlockingLog.append.calls.size <= 1

  // A failure that isn't in doubt left nothing in the journal.
  claim if fails error.Error(_) {
    any wal.BlockingLog.append failed e { e.had_no_effect() }
  }

  // The draft reaches a checkpoint only after its changes have been journaled. The checkpoint drops
  // the record that the old receipt named, so it waits for the new one too.
  claim before wal.BlockingLog.checkpoint_if_due(_, _) { is_confirmed() }
  claim before write_checkpoint(floor, _) { identical(floor, old @draft) }

  Edit { log, folder, stamp, draft, changes } = take self
  var open_log = log
  record = bytes.encode(Record { changes })
  open_log.append(record) catch e {
    if e.had_no_effect() { fail e }
    fail InDoubt { cause: e }
  }

  finished = stamp.after(record)
  receipt.save(folder, finished) catch e { fail InDoubt { cause: e.error() } }

  open_log.set_checkpoint_size(checkpoint_bytes)
  open_log.checkpoint_if_due(put => {
    write_checkpoint(draft, put)
    put(bytes.encode(finished))
  })

  close(open_log, folder)
}

pub fn Edit.cancel(take self) uses nothing {
  Edit { log, folder, .. } = take self
  close(log, folder)
}

// The log goes first, or the next run could get the lock and find the log still open.
fn close(take log: wal.BlockingLog, take folder: HeldFolder) {
  _ = take log
  _ = take folder
}

// Returns the layouts as the last committed edit left them.
//
// This opens the journal as an edit does, which syncs any record that a killed run left behind, or
// warns that it can't. With just `wal.read`, a power cut could silently take back a printed sheet.
pub fn read(path: Path) -> Floor {
  Edit { log, folder, draft, .. } = begin(path, may_start: false)
  close(log, folder)
  draft
}
