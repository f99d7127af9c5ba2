// Opens a journal. `begin` has the steps in order, and the rest of this file follows that order.
part of journal

// The folder is missing, or no change has ever been saved in it.
pub data NoJournal {}

// Opens an edit of the layouts in the folder at `path`. If `may_start`, a missing folder or journal
// is made.
pub fn begin(path: Path, may_start: Bool) -> Edit {
  // 1. Wait for the folder, so that no other command changes what the next steps find.
  folder = if may_start { hold_or_start(path) } else { hold_started(path) }

  (log, stamp, draft) = folder.blaming_replacement(() => {
    // 2. Check that no finished change is missing. This comes before the log is opened, since that
    // would cut off what's left of a damaged end.
    finished = receipt.load(folder)
    check_log_reaches(folder, finished else receipt.blank)

    // 3. Open the log, and rebuild the layouts.
    (opened, reached, floor) = replay_log(folder)

    // 4. Check that the files which the log now keeps to are those beside the receipt.
    folder.check_in_place()

    // 5. Make sure of any change that a crashed run left, since it shows from now on.
    secure_last_change(folder, opened, finished, reached)
    (opened, reached, floor)
  })

  Edit { log, folder, stamp, draft }
}

// Holds the folder, and gives it a blank receipt if it has no journal. That comes before the log's
// files, so that a first change which fails can be told from a journal that an older build wrote.
fn hold_or_start(path: Path) -> HeldFolder {
  io.make_folders(path)
  folder = HeldFolder.wait_for(path)
  folder.blaming_replacement(() => {
    if not has_journal_file(folder.files.list_names()) { receipt.save(folder, receipt.blank) }
  })

  folder
}

// Holds the folder if it has a journal. The wrong folder is neither locked nor waited for.
fn hold_started(path: Path) -> HeldFolder {
  if has_journal_file(names_at(path)) {
    folder = HeldFolder.wait_for(path)
    if folder.blaming_replacement(() => is_started(folder)) { return folder }
    folder.check_in_place()
  }

  fail NoJournal {}
}

// A journal is three files. If only some are there, that's for the later steps to report.
fn has_journal_file(names: [Text]) -> Bool {
  log_files.any(name => names.has(name)) or names.has(receipt.file_name)
}

// A missing folder has no names. Fails if `path` is a file, or a link that leads nowhere.
fn names_at(path: Path) -> List<Text> {
  // This is asked first, since another run may make the folder just after the listing has failed.
  has_entry = io.exists(path)
  io.list_names(path) catch e {
    if e.reason is not :missing or has_entry { fail e }
    []
  }
}

// Whether a change has ever been saved in the folder.
fn is_started(folder: HeldFolder) -> Bool {
  // An older journal has no receipt, and has no records either if its layouts were all deleted.
  finished = receipt.load(folder) else return has_journal_file(folder.files.list_names())
  if finished != receipt.blank { return true }

  // The first change stopped short of its receipt, and counts if it got as far as the log.
  var has_records = false
  read_log(folder, _ => { has_records = true })
  has_records
}

// Passes on the log's records, and changes no file. It finds none if either of the log's files is
// missing, though the log may still open with the other's.
fn read_log(folder: HeldFolder, see: fn([u8])) {
  wal.read(folder.path, journal_name, record => {
    see(record)
    true
  }) catch error.Error { cause: :missing, .. } {}
}

// Fails, as the log does when it finds damage, unless its records go at least as far as `finished`.
fn check_log_reaches(folder: HeldFolder, finished: Stamp) {
  var stamp = receipt.blank
  read_log(folder, record => if stamp != finished { stamp = stamp.after(record) })
  if stamp != finished {
    fail error.failed("the log has lost its end", :damaged, :app)
  }
}

// Opens the log, and returns it with the stamp and the layouts of the very records that it holds.
// Those may be more than `read_log` found, so the stamp can't be taken from there.
fn replay_log(folder: HeldFolder) -> (wal.BlockingLog, Stamp, Floor) {
  had = folder.files.list_names()
  var stamp = receipt.blank, floor = Floor.new()

  // The log can only be opened by its path, and makes a new folder if there's none there.
  folder.check_in_place()
  log = wal.open_blocking(folder.path, journal_name, record => {
    stamp = stamp.after(record)
    receipt.is_stamp(record) or replay(edit floor, record)
  }) catch e {
    if e.cause is :damaged { remove_new_log_files(folder, had) }
    fail e
  }

  (log, stamp, floor)
}

// The log makes a missing file anew before it finds that it can't do without the old one. A journal
// that's refused has to be left as it was.
fn remove_new_log_files(folder: HeldFolder, had: [Text]) {
  for name in log_files {
    if not had.has(name) and folder.files.stat(name) is some(made) and made.size == 0 {
      folder.files.remove(name)
    }
  }
}

// Brings the receipt up to the log's `stamp`. If that can't be done it only warns, so that a full
// disk doesn't stop the line.
fn secure_last_change(folder: HeldFolder, log: wal.BlockingLog, finished: Stamp?, stamp: Stamp) {
  // The log needs room for a copy of itself to make sure of what a failed run left.
  if not log.is_ok() {
    Log.line(
      "journal: disk full, so an earlier failed change may show now and be gone after a power cut"
    )
  } else if finished is some(behind) and behind != stamp {
    receipt.save(folder, stamp) catch e {
      Log.line("journal: a loss of the last change wouldn't be noticed: {e}")
    }
  }
}
