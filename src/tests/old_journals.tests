// Journals that earlier builds wrote still open, and can be changed.
import server/scenarios { CommandResult, check_all_or_nothing, run_command }
import ../main { on_new_machine }
import ./helpers/checkpoints { force_checkpoint }
import ./helpers/commands { reads, succeeds }
import ./helpers/disk { files_in }
import ./helpers/samples { Build, first_build, prints_as, write_sample }

// If a new rule makes this test fail, it would lock a floor out of its layouts or alter them, so
// keep the old rule for saved changes. It also fails if stamps are worked out differently, since
// the receipts would then refuse their records.
test "a journal that an earlier build wrote opens as it was, and takes more changes"
    with scenarios {
  on_new_machine(() => {
    build = each(Build.all)
    write_sample("{build.folder}/{each("changes", "checkpoint")}")
    expect files_in("data").has("data/last_change") == build.has_receipt
    expect run_command("list").stderr == ""
    prints_as(build)

    // This build then checkpoints what the earlier one saved.
    force_checkpoint()
    prints_as(build)
  })
}

test "an earlier build's journal of no layouts is still a journal" with scenarios {
  on_new_machine(() => {
    // That build created a layout and deleted it, and then made a checkpoint, which has no records.
    write_sample("649f48f")
    expect run_command("list") == CommandResult { stdout: "There are no layouts.\n" }
    succeeds("create M1 radio --banks 4")
  })
}

test "both of the look-alike names in an earlier build's journal can still be used" with scenarios {
  on_new_machine(() => {
    write_sample("{first_build}/{each("changes", "checkpoint")}")
    succeeds("copy M2 radio m1")
    succeeds("copy m1 Radio M1 --replace")
    succeeds("create m1 clock --banks 8,4,1")
    succeeds("create M3 Radio --banks 4")
    succeeds("create M3 radio --banks 4")
    expect run_command("create M3 RADIO --banks 4").exit_code == 1
  })
}

test "an earlier build's layout with invisible characters in its names can still be used"
    with scenarios {
  on_new_machine(() => {
    // That build let a name hold invisible characters. It created this layout and assigned one
    // reel.
    write_sample("73a5e8a")
    layout = "\u{feff}M1 radio\u{200b}"
    force_checkpoint()
    expect run_command("sheet {layout}").stdout.contains("1     1      single  R\u{ad}1\n")

    exported = run_command("export {layout}").stdout
    expect run_command("load {layout} - --replace", exported) == CommandResult {}
    expect run_command("export {layout}").stdout == exported

    // The old name isn't brought into another layout that way.
    succeeds("create M2 clock --banks 4")
    expect run_command("load M2 clock -", exported).exit_code == 1

    succeeds("assign {layout} 1:2 R2")
    succeeds("remove {layout} 1:1")
    succeeds("move {layout} 1:2 1:1")
    succeeds("copy {layout} M1")
    succeeds("delete {layout} --force")
  })
}

test "whatever fails, the first change to an earlier build's journal is all or nothing"
    with scenarios {
  on_new_machine(() => {
    write_sample("{first_build}/changes")

    // A run that stops short of the journal's first receipt leaves it to the next change.
    check_all_or_nothing("assign M1 radio 2:1 U9", reads: reads, ignored_files: [
      "data/last_change",
    ])
  })
}
