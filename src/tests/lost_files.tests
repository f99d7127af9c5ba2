// A journal has lost whole files, or parts of several, as in an interrupted copy.
import server/scenarios { CommandResult, remove_file, run_command }
import ../main { on_new_machine }
import ./helpers/checkpoints { force_checkpoint, longest_names }
import ./helpers/commands { finds_damage, header, starts_journal, succeeds, with_radio }
import ./helpers/disk { Files, files_in, live_file, restore }
import ./helpers/samples { first_build, prints_as, write_sample }

test "a log file that's lost after a checkpoint is reported as damage" with scenarios {
  with_radio(() => {
    for _ in 0..each(1, 2) { force_checkpoint() }
    remove_file(live_file())
    finds_damage(each("list", "create M2 radio --banks 4"))
  })
}

test "a change doesn't lock everyone out of a journal that has lost its smaller file"
    with scenarios {
  on_new_machine(() => {
    starts_journal("create M1 radio --banks 8,4")
    succeeds("assign M1 radio 1:1 A")
    remove_file("data/layouts.1")
    remove_file("data/last_change")
    succeeds("assign M1 radio 1:2 B")
    expect run_command("export M1 radio")
      == CommandResult { stdout: header + "1,1,single,A\n1,2,single,B\n" }
  })
}

test "a change doesn't lock everyone out of an old journal that has lost its smaller file"
    with scenarios {
  on_new_machine(() => {
    write_sample("{first_build}/changes")
    remove_file("data/layouts.0")
    succeeds("create NEW p --banks 4")
    succeeds("delete NEW p")
    prints_as(:first)
  })
}

test "an old journal that has lost its larger file is refused, and left as it is" with scenarios {
  on_new_machine(() => {
    write_sample("{first_build}/changes")
    remove_file("data/layouts.1")
    found = files_in("data")
    finds_damage("create NEW p --banks 4")
    expect files_in("data") == found
  })
}

// Every mix of what an interrupted copy may leave of each file: nothing, a part or all of it.
fn partial_copies(whole: Files) -> List<Files> {
  var copies: List<Files> = [Map()]
  for path, contents in whole {
    for others in copy copies {
      for size in [0, 40, contents.trim_chars("\0").size - 30, contents.size] {
        var files = copy others
        files[path] = copy contents.first_items(max(size, 0))
        copies.push(files)
      }
    }
  }

  copies
}

// Expects a `create` on each partial copy of data to be shown afterwards, or else to touch nothing.
fn survives_partial_copies() {
  product = each("p", longest_names[0])  // The long one makes a checkpoint due.
  for files in partial_copies(files_in("data")) {
    restore(files)
    outcome = run_command("create NEW {product} --banks 4")
    if outcome.exit_code == 0 {
      expect run_command("export NEW {product}") == CommandResult { stdout: header }
    } else {
      expect outcome.exit_code == 3 and outcome.stderr.contains("the journal is damaged")
      expect files_in("data") == files
    }
  }
}

test "whatever its files have lost, a journal shows a change that it took, or is left as it is"
    with scenarios {
  run_as_written()
  with_radio(() => {
    for _ in 0..each(0, 1, 2) { force_checkpoint() }
    survives_partial_copies()
  })
}

test "whatever its files have lost, an old journal shows a change that it took, or is left as it is"
    with scenarios {
  run_as_written()
  on_new_machine(() => {
    write_sample("{first_build}/{each("changes", "checkpoint")}")
    survives_partial_copies()
  })
}
