// Carries out one command, and chooses its exit code.
pub module

import cli
import error
import io
import system
import rules/floor { Change, LayoutId, LayoutRefusal }
import rules/layout { Layout, SlotRefusal }
import rules/names { Name }
import rules/slots { Feeder }
import server/wal
import storage/held_folder
import storage/input
import storage/journal
import storage/receipt
import ./messages
import ./options { Command, Options }
import ./sheet
import ./spreadsheet { FileRefusal }

const exit_refused: u8 = 1
const exit_io_failed: u8 = 3

pub fn from_command_line() -> u8 {
  // A run saves the change that its command line asks for, and nothing else.
  claim before wal.BlockingLog.append(_, saved) {
    any cli.read<Options> returned given { is_asked_for(saved, given.command) }
  }

  claim wal.BlockingLog.append.calls.size <= 1
  claim before wal.BlockingLog.checkpoint_if_due(_, _) { journal.is_confirmed() }

  // A change exits with 0 exactly when the journal has confirmed it, and a refused one isn't saved.
  claim every cli.read<Options> returned given {
    only_reads(given.command) or (result == 0) == journal.is_confirmed()
  }

  claim if result == 1 { wal.BlockingLog.append never called }

  given = cli.read<Options>("feeders") catch e { return cli.report(e) }
  options.check_banks_given_once() catch e { return cli.report(e) }
  folder: Path = given.data?.path() else "data"
  carry_out(folder, given.command) catch failure {
    return match failure {
      SlotRefusal(refusal) => report(exit_refused, messages.for_slot(refusal))
      LayoutRefusal(refusal) => report(exit_refused, messages.for_layout(refusal))
      FileRefusal(refusal) => report_each(exit_refused, messages.for_file(refusal))
      journal.InDoubt(doubt) => report(exit_io_failed, messages.for_doubt(doubt.cause))
      journal.NoJournal(_) => report(exit_io_failed, messages.for_no_journal(folder))
      held_folder.Replaced(_) => report(exit_io_failed, messages.for_replaced(folder))
      receipt.Unreadable(_) => report(exit_io_failed, messages.for_unreadable_receipt(folder))
      error.Error(e) if e.cause is :damaged => report(exit_io_failed, messages.for_damage(folder))
      error.Error(e) => report(exit_io_failed, e.operator_message())
      io.Error(e) => report(exit_io_failed, "{e}")
    }
  }

  0
}

spec fn only_reads(command: Command) -> Bool {
  match command {
    :load(_, _, _, flags) => flags.preview
    else => asked_for(command) is none
  }
}

// Whether `saved` is a record of just the change that a command stands for.
spec fn is_asked_for(saved: [u8], command: Command) -> Bool {
  if command is :load(machine, product, _, flags) {
    not flags.preview and any input.read returned contents {
      is_load_of(saved, contents, LayoutId { machine, product }, flags.replace)
    }
  } else {
    asked_for(command) is some(change) and journal.is_record_of(saved, [change])
  }
}

// Whether `saved` is a record of one load, with just the feeders that were found in these contents.
spec fn is_load_of(saved: [u8], contents: [u8], id: LayoutId, may_replace: Bool) -> Bool {
  any spreadsheet.read(parsed, _) returned loaded {
    parsed == contents
      and any Layout.placements(_) returned placements {
        loaded.has_exactly(placements)
          and journal.is_record_of(saved, [:load(id, placements, may_replace)])
      }
  }
}

// The change that a command stands for, if its command line gives all of that.
spec fn asked_for(command: Command) -> Change? {
  match command {
    :create(machine, product, flags) =>
      :create(id: LayoutId { machine, product }, banks: flags.banks.sizes)
    :assign(machine, product, slot, reel, flags) => :assign(
      id: LayoutId { machine, product },
      start: slot,
      feeder: Feeder { reel, width: if flags.double { :double } else { :single } },
    )
    :move(machine, product, from, to) =>
      :move(id: LayoutId { machine, product }, slot: from, to: to)
    :swap(machine, product, first, second) =>
      :swap(id: LayoutId { machine, product }, first: first, second: second)
    :remove(machine, product, slot) => :remove(id: LayoutId { machine, product }, slot: slot)
    :copy_to(machine, product, sister, flags) => :copy_to(
      id: LayoutId { machine: sister, product },
      original: LayoutId { machine, product },
      may_replace: flags.replace,
    )
    :delete(machine, product, flags) =>
      :delete(id: LayoutId { machine, product }, may_have_feeders: flags.force)
    :load(_, _, _, _) | :sheet(_, _) | :changeover(_, _, _) | :export(_, _) | :list => none
  }
}

fn carry_out(folder: Path, command: Command) {
  claim before wal.BlockingLog.append(_, saved) { is_asked_for(saved, command) }
  claim only_reads(command) or succeeds == journal.is_confirmed()
  claim if fails SlotRefusal(_) | LayoutRefusal(_) | FileRefusal(_) {
    wal.BlockingLog.append never called
  }

  match command {
    :create(machine, product, create) =>
      save(folder, :create(LayoutId { machine, product }, create.banks.sizes))
    :assign(machine, product, slot, reel, assign) => {
      feeder = Feeder { reel, width: if assign.double { :double } else { :single } }
      save(folder, :assign(LayoutId { machine, product }, slot, feeder))
    }
    :move(machine, product, from, to) =>
      save(folder, :move(LayoutId { machine, product }, from, to))
    :swap(machine, product, first, second) =>
      save(folder, :swap(LayoutId { machine, product }, first, second))
    :remove(machine, product, slot) => save(folder, :remove(LayoutId { machine, product }, slot))
    :copy_to(machine, product, sister, copy_to) => {
      original = LayoutId { machine, product }
      save(folder, :copy_to(LayoutId { machine: sister, product }, original, copy_to.replace))
    }
    :load(machine, product, file, flags) => {
      // This comes before the lock, which an `export` that's piped in needs first.
      contents = input.read(file.path())
      id = LayoutId { machine, product }
      if flags.preview {
        print_preview(folder, id, contents)
      } else {
        load(folder, id, contents, flags.replace)
      }
    }
    :delete(machine, product, delete) =>
      save(folder, :delete(LayoutId { machine, product }, delete.force))
    :list => print_list(folder)
    :sheet(machine, product) => print_sheet(folder, LayoutId { machine, product })
    :changeover(machine, from, to) => print_changeover(folder, machine, from, to)
    :export(machine, product) => print_export(folder, LayoutId { machine, product })
  }
}

fn print_list(folder: Path) { io.write_stdout(sheet.layout_list(journal.read(folder))) }

fn print_sheet(folder: Path, id: LayoutId) {
  saved = journal.read(folder)
  io.write_stdout(sheet.setup_sheet(id, saved.layout(id)))
}

fn print_changeover(folder: Path, machine: Name, from: Name, to: Name) {
  io.write_stdout(sheet.changeover_sheet(journal.read(folder), machine, from, to))
}

fn print_export(folder: Path, id: LayoutId) {
  saved = journal.read(folder)
  io.write_stdout(spreadsheet.export(saved.layout(id)))
}

fn print_preview(folder: Path, id: LayoutId, contents: [u8]) {
  saved = journal.read(folder)
  layout = saved.layout(id)
  io.write_stdout(sheet.preview_sheet(id, layout, spreadsheet.read(contents, layout)))
}

fn save(folder: Path, change: Change) {
  claim before wal.BlockingLog.append(_, saved) { journal.is_record_of(saved, [change]) }
  claim succeeds == journal.is_confirmed()
  claim wal.BlockingLog.append.calls.size <= 1

  finish(journal.begin(folder, may_start: change is :create(_, _)), change)
}

// The file is checked inside the edit, so against the very layout that it replaces.
fn load(folder: Path, id: LayoutId, contents: [u8], may_replace: Bool) {
  claim before wal.BlockingLog.append(_, saved) { is_load_of(saved, contents, id, may_replace) }
  claim succeeds == journal.is_confirmed()
  claim wal.BlockingLog.append.calls.size <= 1

  open = journal.begin(folder, may_start: false)
  loaded = spreadsheet.read(contents, open.draft.layout(id)) catch refusal {
    open.cancel()
    fail refusal
  }

  finish(open, :load(id, loaded.placements(), may_replace))
}

// Makes one change in an edit that has just begun, and commits it unless it's refused.
fn finish(take open: journal.Edit, change: Change) {
  proved require open.changes.is_empty()

  // A change is reported as done only once it's committed, and a refused one is never committed.
  claim if succeeds { journal.Edit.commit returned _ }
  claim before journal.Edit.commit(_) { journal.Edit.apply(change: change) returned _ }
  claim if fails SlotRefusal(_) | LayoutRefusal(_) { wal.BlockingLog.append never called }

  // The journal gets one record, which holds this change and no other.
  claim succeeds == journal.is_confirmed()
  claim before wal.BlockingLog.append(_, saved) { journal.is_record_of(saved, [change]) }
  claim wal.BlockingLog.append.calls.size <= 1

  open.apply(change) catch refusal {
    open.cancel()
    fail refusal
  }

  open.commit()
}

fn report(exit_code: u8, message: Str) -> u8 {
  io.report(exit_code, "feeders: {system.unquoted_line(message)}")
}

fn report_each(exit_code: u8, lines: [Text]) -> u8 {
  for line in lines { _ = report(exit_code, line) }
  exit_code
}
