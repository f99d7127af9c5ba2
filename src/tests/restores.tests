// A backup is put in place while a command runs.
import file_details
import io
import sim
import server/scenarios {
  CommandResult, count_files_containing, main_host, remove_file, run_command, set_disk_fault,
  write_file,
}
import ./helpers/checkpoints { longer_name }
import ./helpers/commands { radio_export, radio_sheet, succeeds, with_radio }
import ./helpers/disk { Files, file_bytes, files_in, restore }

// Writes the files that were found in data to another folder.
fn write_copy(files: Files, folder: Str) {
  for path, contents in files { write_file(path.replace("data", folder), contents) }
}

fn move_folder(from: Str, to: Str) {
  main_host().run_function(() => io.rename("./{from}", "./{to}"))
}

fn point_link(link: Str, target: Str) {
  main_host().run_function(() => {
    here = io.Folder.open_to_edit(".")
    here.remove(link)
    file_details.make_symlink_below(here, link, target)
  })
}

fn exported_from(folder: Str) -> Text {
  outcome = run_command("--data {folder} export M1 radio")
  expect outcome.exit_code == 0
  outcome.stdout
}

test "a backup that's moved into place during a change isn't spoiled" with scenarios {
  with_radio(() => {
    write_copy(files_in("data"), "backup")
    succeeds("assign M1 radio 2:1 A")

    // The change waits on a slow disk, with its record already in the log.
    set_disk_fault(:slow(1s))
    assign = scenarios.start_command("assign M1 radio 2:2 LATE")
    scenarios.wait_for(1m, () => count_files_containing("LATE") == 1)
    set_disk_fault(:ok)
    move_folder("data", "aside")
    move_folder("backup", "data")

    expect assign.wait_for_exit(1m) == 0
    expect run_command("sheet M1 radio") == CommandResult { stdout: radio_sheet }
    expect run_command("--data aside export M1 radio")
      == CommandResult { stdout: radio_export + "2,1,single,A\n2,2,single,LATE\n" }
  })
}

// The folder that a command is given, where that's put aside, and where a backup waits.
data Folders { live: Text, aside: Text, spare: Text }

// Runs a command once for each of its file operations, in new folders that `set_up` fills, and
// calls `interrupt` just before that operation.
fn at_each_file_operation(
  arguments: Str,
  set_up: fn(Folders),
  interrupt: fn(Folders),
  check: fn(CommandResult, Folders),
) {
  for operation in 1..1000 {
    folders = Folders {
      live: "live{operation}",
      aside: "aside{operation}",
      spare: "spare{operation}",
    }

    set_up(folders)
    (outcome, interrupted) = sim.pause_at_file_operation(
      operation,
      1m,
      () => run_command("--data {folders.live} {arguments}"),
      _ => interrupt(folders),
    )
    if interrupted is none { return }
    check(outcome, folders)
  }

  panic("the command has more file operations than were tried")
}

// Runs a command on a copy of data, and moves or links `backup` into that copy's place at each of
// its file operations. Passes on the outcome, and where the copy and the backup are now.
fn restore_during(arguments: Str, backup: Files, check: fn(CommandResult, Str, Str)) {
  is_linked = each(false, true)
  original = files_in("data")
  at_each_file_operation(
    arguments,
    set_up: folders => {
      write_copy(original, if is_linked { folders.aside } else { folders.live })
      write_copy(backup, folders.spare)
      if is_linked { point_link(folders.live, folders.aside) }
    },
    interrupt: folders => if is_linked {
      point_link(folders.live, folders.spare)
    } else {
      move_folder(folders.live, folders.aside)
      move_folder(folders.spare, folders.live)
    },
    check: (outcome, folders) => check(outcome, folders.aside, folders.live),
  )
}

// The backup is older than the journal that it replaces, the same, or newer.
fn with_backup(scene: fn(Files, Str)) {
  with_radio(() => {
    older = files_in("data")
    succeeds("assign M1 radio 2:1 A")
    newer = files_in("data")
    (live, backup) = each((newer, older), (newer, newer), (older, newer))
    restore(backup)
    in_backup = exported_from("data")
    restore(live)
    scene(backup, in_backup)
  })
}

test "whenever a backup is put in place, both folders open, and a finished change is in one"
    with scenarios {
  run_as_written()
  with_backup((backup, in_backup) => {
    reel = each("B", longer_name)  // The long one makes a checkpoint due.
    row = "2,2,single,{reel}\n"
    in_original = exported_from("data")
    restore_during("assign M1 radio 2:2 {reel}", backup, (outcome, aside, live) => {
      found = (exported_from(aside), exported_from(live))
      if outcome.exit_code == 0 {
        expect found == (in_original + row, in_backup) or found == (in_original, in_backup + row)
      } else {
        expect outcome.exit_code == 3 and not outcome.stderr.contains("damaged")
        expect found == (in_original, in_backup)
      }
    })
  })
}

test "both folders open if a backup is put in place as an export brings last_change up to date"
    with scenarios {
  run_as_written()
  with_backup((backup, in_backup) => {
    behind = file_bytes("data/last_change")
    succeeds("assign M1 radio 2:2 B")
    in_original = exported_from("data")
    write_file("data/last_change", behind)  // As if that run had been killed before its receipt.
    restore_during("export M1 radio", backup, (outcome, aside, live) => {
      expect exported_from(aside) == in_original and exported_from(live) == in_backup
      if outcome.exit_code == 0 {
        expect outcome.stdout == in_original or outcome.stdout == in_backup
      } else {
        expect outcome.exit_code == 3 and not outcome.stderr.contains("damaged")
      }
    })
  })
}

test "a backup opens if it replaces a folder that's damaged, or has no journal yet" with scenarios {
  run_as_written()
  with_radio(() => {
    backup = files_in("data")
    write_file("data/notice.txt", "")
    for lost in ["layouts.0", "last_change", "layouts.1"][..each(1, 2, 3)] {
      remove_file("data/{lost}")
    }

    restore_during("create M2 radio --banks 4", backup, (outcome, aside, live) => {
      expect exported_from(live) == radio_export
      saved_in =
        [aside, live].count(folder => run_command("--data {folder} export M2 radio").exit_code == 0)
      expect (outcome.exit_code, saved_in) is (0, 1) | (3, 0)
    })
  })
}

// README.md has the one instant, in which the log has been told to open and looks for its folder.
test "a folder that's moved aside isn't made anew in a backup's way, but at one instant"
    with scenarios {
  run_as_written()
  with_radio(() => {
    var remade = 0, outcomes = Set<Int>()
    at_each_file_operation(
      "assign M1 radio 2:2 B",
      set_up: folders => write_copy(files_in("data"), folders.live),
      interrupt: folders => move_folder(folders.live, folders.aside),
      check: (outcome, folders) => {
        outcomes.add(outcome.exit_code)
        expect exported_from(folders.aside).contains("2,2,single,B") == (outcome.exit_code == 0)
        if main_host().edit_disk(disk => disk.is_folder(folders.live)) { remade += 1 }
      },
    )

    expect outcomes == Set.of([0, 3]) and remade == 1
  })
}
